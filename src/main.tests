// Scenes run the real main on a simulated network, disk and clock.
import time
import server/scenarios { kill, start, wait }
import ./helpers { add_four_logs, import_sample, joined, rate_log, signed_in }  // for stet eval

// Starts the server and runs a scene.
pub fn play(scene: fn()) {
  settings: [Str] = [
    "ADMIN_EMAIL=leader@example.com",
    "ADMIN_PASSWORD=a-password",
    "SMTP={scenarios.mail_relay_address("smtp")}",
    "MAIL_FROM=app@example.com",
    "SITE_URL=https://app.example",
  ]

  scenarios.run(main, settings: settings, scene)
}

// Lets time pass with the server off, which also shows that the data lasts through a restart.
pub fn skip_to(moment: Str) {
  kill()
  wait((time.parse(moment) else panic("that isn't a time")) - Clock.now())
  start([])
}
