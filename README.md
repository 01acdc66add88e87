# Logs Don't Get Fresher

Each year, field workers rate a forest plot's fallen logs from 1, freshly fallen, to 5, nearly soil. A log can't become less rotten, so a falling rating means that someone misjudged. This app sets aside the fewest ratings that leave each history making sense.

- **Field workers** get a sheet and a map for their phones, with a drawing of each class. They rate blind, and see only their own ratings of this year. Saving needs a connection, so for days with no signal they print a paper sheet and type it in later.
- **Plot leaders** see each history, review the doubts, ask for another visit, and learn which observers are most often involved. They invite the crew, and import and download records as CSV.

NOTES.md has the rules. Keep these limits in mind:

- "Blind" means that a field worker saved the rating, even one who was once a leader and has seen the log's history.
- The day of a visit on a paper sheet is taken on trust. A leader can see when each sheet's ratings were entered, and its owner can withdraw one that has the wrong day.
- “Only logs left to rate” goes by everyone's ratings on a leader's printout, but only by their own on a field worker's. So a leader prints what's left for the whole crew, and whoever is handed that can tell which logs have been rated, though never the class. It has the leader's own flags, so it leaves off a log that the leader rated before asking for a visit.
- A sheet is typed in against the logs' present tags. A change of tag is noticed once a line has been typed, but not between printing and typing. So if two logs have swapped tags, its ratings go to the wrong ones with no warning.
- On the field sheet, Enter opens the log with the tag that's typed, or else the only log that matches. So if A1 is retired, “A1” may open A10, and only the form's heading says so.
- Sections that are spelled differently, such as “North” and “north”, are two, so a printout of one leaves off the other's logs.
- Print a very large plot by section. Chromium lays out 3,000 logs in seconds, but hadn't finished 18,000 after four minutes.
- Unsaved typing ends with the year, on a paper sheet and in the form for one log. Until then, a sheet that's being typed is kept on that device, for that account, until it's saved or discarded. After six months unopened it's erased with no message. Last year's stays in the browser's storage that long, though no screen shows it.
- The app can't tell a slip from a second look. A corrected class keeps the date and place of the rating that it corrects, so someone who has looked again should withdraw theirs and rate afresh.
- Imported ratings go by name, so renaming someone parts them from theirs, which splits their figures and makes any repeats count again. Their ratings from the field follow them, and an older download doesn't add those again.
- An import refuses a log's former tag, and gives the present one. But a leader may give a former tag to any log by hand, and rows with it then go to that log, even from an older file. The preview gives no warning, so after two logs swap tags, an older download gives each the other's ratings for good. Tags that were changed before this release (January 2027) aren't known.
- An import never fills in the details of a log that's already here, even blank ones. Import the list of logs before their ratings, or each has to be edited by hand.
- A withdrawn rating keeps the same one out of an import. So an import can't put back one that was withdrawn by mistake.
- The download doesn't say which logs are retired, so reading it into an empty plot puts them back in the survey.
- The download can't be had in parts, and fails with “Something went wrong.” if it's too large. With 18,000 logs that each had 200 characters of directions, it worked at 450,000 ratings but not at 540,000.
- A request for a visit can end with no second look. Paper from before the request answers it. And “Flag them for the crew” renews the request on every unrated log, so someone who rated one and then withdrew can answer it.
- A leader isn't told when nobody can see a request for a visit, as when everyone has already rated that log this year.
- Disabling a leader doesn't end the invitations that they sent, even one to be a leader. Look under People for anyone who's marked “Invited”, and withdraw those.

## Starting it

    ADMIN_EMAIL=you@example.com ADMIN_PASSWORD=a-long-password stet run

Open http://127.0.0.1:8080, and sign in as that plot leader. Until mail is set up, invitations are printed by the server.

For something to look at, import the made-up sample/plot.csv at /records. Ratings can't be erased, so start that trial with `DATA=tmp/trial`.

`stet prove` proves the claims, and `stet test --scripts` runs the tests, which need Node 22.15 or later, Chromium and curl.

## What's proved

The proofs take Stet's store, accounts and time zones on trust, including that the store knows which of two ratings was saved first. They say nothing of a call that panics. They cover the server, and nothing that the page shows or sends, apart from the part of printing that's named below.

A rating *counts* unless it has been withdrawn, or replaced by a correction, or is a *repeat*. That's an imported rating with the log, date, class and observer of one from the field that counts. One that counts is either kept or set aside.

Each log's history (src/history.stet and src/decay.stet):
- It has every rating of the log once, with its own date, class, observer, notes and review, and the days on which it was corrected or entered from paper.
- Ratings that count go by date, and then by when they were first saved. Repeats and withdrawn ratings are each listed apart.
- Nobody's rating counts both from the field and from an import. An imported rating is left out just when it's a repeat, going by people's present names. Which spellings are the same name is only tested.
- The kept ratings never decrease, even within a day.
- As many as possible are kept, and ties favor the newer ones.
- Each doubt's other side is a kept rating that contradicts it.
- A review never changes what's kept.
- Correcting a class leaves the same ratings kept as if that class had been entered in the first place.
- A rating from paper that comes last in its day leaves the same ratings kept as if it had been saved at the end of that day. Where it comes within its day is only tested.

The last two assume that no two ratings that count have the same place in the order, which is only tested. So are the figures that are worked out from histories, such as the overview and the observers' counts.

Printing only the logs that are left (src/overview.stet, src/field.stet and site/src/print_screen.stet):
- A leader's screen is sent exactly the logs that have a rating that counts in the year that it asks about.
- If someone's field sheet shows a log as rated, that log has a rating that counts this year.
- The step that shortens the list drops exactly the logs that it's told are rated and unflagged. The rest keep their order and their flags.

What that step is told is only tested: which logs are in the section, which are flagged, and whose ratings to go by. Drawing the list is only tested too. So it isn't proved that the paper has every log that it should.

Every change to the data, even by code that's added later (src/state.stet):
- No rating is erased or changed, and no log is removed. Only its observer can reword a rating's note, while it counts.
- A rating records who entered it. A worker's is labeled blind, and a leader's never is.
- A new rating from the field counts until its own observer corrects or withdraws it, and then never counts again.
- A person has at most one rating from the field that counts for a log in a year.
- A correction takes the date, the place within that day and any paper sheet of the rating that it corrects. Nothing else takes an earlier rating's place.
- A paper sheet is saved in its owner's name, with a rating for each log that it lists, and is never changed or removed. Its ratings have its day, and none is added later except as a correction.
- Saving a review adds and withdraws no rating, and renames nobody.
- When a log's tag changes, the old one is remembered for good, and leads to the log that had it last.
- Only a leader adds or edits a log, reviews a rating, asks for a visit, cancels one or names someone else.
- A request for a visit stays answered only while the rating that answered it, or a correction of that, counts. It can't be answered by anyone whom it lists as having rated the log already. Making that list is only tested.

What each action does (src/field.stet, src/paper.stet, src/records.stet and src/reviews.stet):
- Rating or withdrawing succeeds exactly when the log is in the survey and the person's screen is up to date, unless they're at the limit of 20 below. It affects only their own rating of that log for this year.
- After rating, their rating that counts has the class and note that they sent. A fresh one is dated today in the server's time zone, and a correction records today as the day that it was made.
- Sending the same class again adds and withdraws no rating, so rewording a note can't change what's kept.
- A paper sheet is accepted exactly when all of these hold. Otherwise nothing changes.
  - Its day is from January 1 to today, and it has 1 to 500 lines, with no log twice.
  - Each log is in the survey under that tag.
  - For each log, the person has no rating from the field that counts this year, and is under the limit of 20.
- Each line of that sheet becomes a rating that counts, dated the day of the visit and marked as entered today. It answers any request for a visit that was waiting for that person. No other rating is added or withdrawn, and a line can't be saved again while its rating counts.
- A person can withdraw any sheet of their own from this year, and no other. That withdraws just the sheet's ratings that still count, including corrections of them, and brings back the requests that they answered.
- A person's list of sheets has each of theirs from this year, last entered first, with its dates and how many of its ratings count.
- An import's ratings are marked as imported and aren't dated after today. It withdraws none, and never adds a log under a known former tag.
- A review is saved as it was sent, under its writer and the rating that it's about. If it finds that the other rating was off, it records which that was.

What a field worker can learn (src/access.stet, src/main.stet and src/secrecy.stet):
- The server only reads out a saved rating for a leader, or during its year for the person who made it in the field. It only reads out a review for a leader.
- A worker's field sheet, and the replies when they rate, withdraw, or enter, list or withdraw paper sheets, are the same whatever anyone else has rated or entered. Nor do they depend on any review, any imported rating, or the worker's own ratings and sheets of earlier years.
- A request for a visit that lists them as having rated the log already makes no difference to those replies either.
- When someone rates a log or enters a sheet, all that changes on other people's field sheets is that requests for visits end, whatever the class or note.

These have three gaps:
- The logs and their flags are treated as known to all. A flag can hint that a log is in doubt, or show whether someone has rated it this year.
- They don't cover how long a call takes, nor a refusal by the checks below, which can read any rating.
- They don't make a new call safe. Its code could still count ratings, see who entered them, test a guess at one, read a sheet's day and logs, or pass the wrong year. So each new call for workers needs a proof of its own.

## What's checked on every change

A class is from 1 to 5, and tags and names are unique. No rating is dated in the future, none from the field is dated in the past unless it's a correction or from paper, and an earlier year's can't be entered from paper, corrected or withdrawn. Those three checks allow a day for time zones.

A person saves at most 20 ratings of a log from the field in a year, and an import leaves a log with at most 2,000. The plot as a whole has no limit. Every screen loads with 1.8 million ratings, but the download has to fit in a request's 256 MB, which `memory` in `routes.config` would raise.

A new release also checks, as it starts, that each saved rating's log exists, that each rating that counts as someone's is their own, and that each answered visit has its rating.

## What's only tested

- That the sheet lists the right logs and shows a worker their own rating, and that an import saves what its file says or else tells the leader.
- That a printout shows no rating, counts its logs rightly and keeps each position on one line, that the page sends a sheet as it was typed, that a refusal names the right tags, and that typing survives a refusal, a lost connection, a reload and a change of section.
- That typing isn't shown after the year turns. src/new_year.tests tries both forms, whether or not they were saved, in tabs that are open, hidden, offline or closed.
- That the map marks a log and offers each one under a click, over generated crowds, and that the choice of section stays while one is in force.
- That a rename never makes a download add a rating, and what the refusal of a former tag says. src/old_files.tests compares imports with a plain list, over generated changes of name and tag.
- That visitors, and workers at a leader's routes, are refused. That includes managing people.
- That no route tells a worker of someone else's rating, note, sheet or withdrawal, a review, an import, or their own rating or sheet from an earlier year.
- That a doubt's other side is the nearest, whom a review is shown to blame, toss-ups, the overview, the review queue, the observers' figures, downloading and all that the page shows. src/model.tests compares the main counts, the paper sheets and the requests for visits with a plain list, over generated seasons.
- Stale screens, races, lost replies, crashes and restarts. Scripts also run 540,000 ratings through the built server, try to flood one log, and enter the largest sheets.

## The code

src/ is the server, site/ is the page, and share/ is what both use. Start at src/decay.stet, src/state.stet and src/access.stet. To use your own protocol's descriptions of the classes, edit share/stages.stet.

The page uses Stet's look, data tables, dialogs, menus, tabs, toasts, tooltips, drafts, uploads, icons and zoomable frame. Stet has no part for charts, so those and the map are drawn here. We left the combobox, since the sheet's search filters the list that's already showing, and shortcuts, since radio buttons already take the arrow keys. A paper sheet is typed into plain boxes in a data table. We left its grid, which holds an edit back until Enter or Tab. With boxes, each key goes straight into the stored draft, and the screen looks like the paper.

## Putting it online
Stet's pages are experimental, and `stet doc KNOWN.pages` lists their known bugs.

For a hosting service, run `stet release --verify --target x86_64-linux-gnu` and then `stet deploy docker`, which adds a Dockerfile and out/backup. Ship everything in out/, and give it these settings. `stet doc DEPLOY BACKUPS` has the rest.
- HOST=0.0.0.0 serves other machines, and PORT is 8080 by default. HOSTS lists the names that people call it by, separated by commas, such as notes.example.com or a router's nas.lan or nas.fritz.box. The server refuses any other, apart from an address or a local name such as localhost.
- STET_BEHIND_PROXY=https says that a proxy in front of it handles TLS. With no proxy, as on a local network, set it to `none`. Passwords and cookies then travel unencrypted.
- DATA is the folder that it saves in, which has to be on a disk that lasts. After the first start, set DATA_THERE=1, so that it won't start empty if that disk is missing. Back it up with `out/backup --from FOLDER --to NEW_FOLDER`, and never with cp.
- ADMIN_EMAIL and ADMIN_PASSWORD add the first plot leader. Use an address that's yours, since its mail can reset the password. If no leader can sign in, a new address adds another. Any leader can demote or disable the rest.
- TZ is the plot's time zone, such as America/New_York. It decides each rating's date, and when the year turns.
- SMTP is the mail relay's HOST:PORT, and SMTP_LOGIN is user:password@HOST if it needs a login. MAIL_FROM is the sender's address, and SITE_URL is where a mail's links lead.
