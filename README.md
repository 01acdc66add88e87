# Logs Don't Get Fresher

Each year, field workers rate a forest plot's fallen logs from 1, freshly fallen, to 5, nearly soil. A log can't become less rotten, so a falling rating means that someone misjudged. This app sets aside the fewest ratings that leave each history making sense.

- **Field workers** get a sheet and a map for their phones, with a drawing of each class. They rate blind, and see only their own ratings of this year. Saving needs a connection.
- **Plot leaders** see each history, review the doubts, ask for another visit, and learn which observers are most often involved. They invite the crew, and import and download records as CSV.

NOTES.md has the rules, and how we settled what the brief left open.

## Starting it

    ADMIN_EMAIL=you@example.com ADMIN_PASSWORD=a-long-password stet run

Open http://127.0.0.1:8080, and sign in as that plot leader. Until mail is set up, invitations are printed by the server.

For something to look at, import the made-up sample/plot.csv at /records. Ratings can't be erased, so start that trial with `DATA=tmp/trial`.

`stet prove` proves the claims, and `stet test --scripts` runs the tests, which need Node 22.15 or later, Chromium and curl.

## What's proved

For any list of a log's ratings (src/decay.stet, and `judged` in src/history.stet):
- The kept ratings never decrease over time.
- No such choice keeps more, and of those that keep as many, this one favors the newer ratings.
- Every rating comes out either kept or set aside, in order of date.

For every mutation (src/state.stet), taking Stet's store on trust:
- No rating is erased or changed, and no log is removed.
- A rating records who entered it, and nobody changes which ratings another person stands by.
- Only a leader adds or edits a log, reviews a rating, asks for a visit or names someone else.

For every query and mutation (src/access.stet and src/main.stet):
- Apart from the rules that check it, a saved rating can only be opened for a leader, or for the person who entered it, during its year. A review can only be opened for a leader.

## What's checked on every change

A class is from 1 to 5, tags and names are unique, and a leader's rating isn't labeled blind. No rating is dated in the future, and an earlier year's can't be withdrawn. Those two checks allow a day for time zones, and the exact limit is tested.

## What's only tested

- Fetching a log's ratings, leaving out the withdrawn ones, and their order within a day.
- That a worker learns nothing of other ratings from a count or a refusal, and which year it is.
- Each doubt's other side, toss-ups, the observers' figures, importing, downloading and all that the page shows.
- Stale screens, races, lost replies, crashes and restarts. A script also runs 180,000 ratings through the built server.

## The code

src/ is the server, site/ is the page, and share/ is what both use. Start at src/decay.stet, src/state.stet and src/access.stet. To use your own protocol's descriptions of the classes, edit share/stages.stet.

The page uses Stet's look, data tables, dialogs, menus, tabs, toasts, tooltips, uploads, icons and zoomable frame. Stet has no part for charts, so those and the map are drawn here. We left the combobox, since the sheet's search filters the list that's already showing, and shortcuts, since radio buttons already take the arrow keys.

## Putting it online
Stet's pages are experimental, and `stet doc KNOWN.pages` lists their known bugs.

For a hosting service, run `stet release --verify --target x86_64-linux-gnu` and then `stet deploy docker`, which adds a Dockerfile and out/backup. Ship everything in out/, and give it these settings. `stet doc DEPLOY BACKUPS` has the rest.
- HOST=0.0.0.0 serves other machines, and PORT is 8080 by default. HOSTS lists the names that people call it by, separated by commas, such as notes.example.com or a router's nas.lan or nas.fritz.box. The server refuses any other, apart from an address or a local name such as localhost.
- STET_BEHIND_PROXY=https says that a proxy in front of it handles TLS. With no proxy, as on a local network, set it to `none`. Passwords and cookies then travel unencrypted.
- DATA is the folder that it saves in, which has to be on a disk that lasts. After the first start, set DATA_THERE=1, so that it won't start empty if that disk is missing. Back it up with `out/backup --from FOLDER --to NEW_FOLDER`, and never with cp.
- ADMIN_EMAIL and ADMIN_PASSWORD add the first plot leader. Use an address that's yours, since its mail can reset the password. If no leader can sign in, a new address adds another. Any leader can demote or disable the rest.
- TZ is the plot's time zone, such as America/New_York. It decides each rating's date, and when the year turns.
- SMTP is the mail relay's HOST:PORT, and SMTP_LOGIN is user:password@HOST if it needs a login. MAIL_FROM is the sender's address, and SITE_URL is where a mail's links lead.
