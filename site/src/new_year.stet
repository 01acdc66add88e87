// A field worker may not see a rating of an earlier year, so what's been typed ends with the year.
import notices
import page { StorageArea }
import router
import ../../src/account { Year }

// These are the screens that show someone their own ratings. Each form there has to start over when
// the year changes.
fn is_in_field() -> Bool { router.segments().first() == "field" }

// Goes around every screen.
pub view UntilNewYear(year: Year, children: view()) {
  var is_over = false
  var last_seen = year.number

  // A tab that's offline or asleep doesn't hear from the server. A device whose clock is past the
  // end to begin with has the wrong time.
  task watch_clock {
    restart on year

    @is_over = false
    if Clock.now() >= year.ends_at { return }
    while Clock.now() < year.ends_at { await sleep(1s) }
    @is_over = true
  }

  // Stet quotes what was typed in a form that has gone or started over, even in a later tab.
  task dismiss_old_quotes {
    restart on notices.all, year, @is_over

    if @is_over or @last_seen != year.number or was_typed_in_another(year) {
      for notice in notices.all {
        if notice.is_status and not notice.quote.is_empty() { notice.choose(:dismiss) }
      }
    }

    @last_seen = year.number
  }

  if @is_over and is_in_field() {
    <main class="flow">
      <p class="empty">
        "{year.number} has ended. The new year's sheet needs a connection, so reload once you have one."
      </p>
    </main>
  } else {
    children()
  }
}

// Stet keeps a screen's typing both in its tab and on the device, and doesn't say when it's from.
const areas: List<StorageArea> = [:session, :local]

fn screen_key() -> Text { "year of typing at /{router.segments().join("/")}" }

pub fn note_typing(year: Year) {
  if not is_in_field() { return }
  for area in areas { _ = Storage.set(area, screen_key(), "{year.number}") }
}

fn was_typed_in_another(year: Year) -> Bool {
  areas.any(area => Storage.get(area, screen_key()) is some(noted) and noted != "{year.number}")
}
