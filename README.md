# Logs Don't Get Fresher

Each year, field workers rate a forest plot's fallen logs from class 1, freshly fallen, to class 5, nearly soil. A log can't become less rotten, so a falling rating means that someone misjudged. This app sets aside the fewest ratings that leave each history making sense. Each one that's set aside is a *doubt*, and none is ever erased.

Field workers rate on their phones, with a map and a drawing of each class. They rate blind, seeing only their own ratings of this year. Saving needs a connection, so for days with no signal they print a paper sheet and type it in later.

Plot leaders see each history, review the doubts, ask for another visit, and learn which observers are most often involved. They also invite the crew, and import and download records as CSV.

## Trying it

This example finds the doubts in a made-up plot. With Stet installed, run this in the project's folder:

    DATA=tmp/trial ADMIN_EMAIL=you@example.com ADMIN_PASSWORD=a-long-password stet run

Ratings can't be erased, so `DATA=tmp/trial` keeps the trial apart from your real plot. The first start takes a minute or so, and ends by printing `ready 8080`.

1. Open http://127.0.0.1:8080, and sign in with that address and password. You're the plot leader.
2. Follow “import them”, and choose the file sample/plot.csv. The preview says “This file adds 36 logs and 252 ratings”. Press “Import”.
3. Go to “Plot”. It shows 0 of 36 logs rated this year, 224 ratings kept, 28 set aside and 28 left to review.
4. Press “Review the doubts”. The first is on log C10, which Ines Duarte rated 2 in 2026, after four years as a 3. You can record what you make of it, or ask for a visit.
5. Go to “Observers”. Tom Hale is first. He's involved in 18 doubts, and 17 of his 45 ratings are set aside. His name leads to those doubts.

To see a field worker's side, invite someone under “People”, in the menu at the top right. Until mail is set up, the server prints each invitation's link. To start over, stop the server and delete tmp/trial.

## What's proved

`stet prove` proves what follows for every input. The proofs take Stet's store, accounts and time zones on trust, including that the store knows which of two ratings was saved first. They say nothing of a call that panics. They cover the server, and nothing that the page shows or sends, apart from one step in printing.

A rating *counts* unless it has been withdrawn, or replaced by a correction, or is a *repeat*. A repeat is an imported rating with the log, date, class and observer of one from the field that counts, going by people's present names. A rating that counts is either kept or set aside.

### Histories

- A log's history has each of its ratings once, as it was saved. Those that count go by date, and then by when they were first saved.
- The kept ratings never decrease, even within a day. As many as possible are kept, and ties favor the newer ones.
- Each doubt's other side is a kept rating that contradicts it.
- Nobody's rating counts both from the field and from an import, and an imported one counts unless it's a repeat. Which spellings are the same name is only tested.
- A review is saved as it was sent, and never changes what's kept.
- Correcting a class leaves the same ratings kept as if that class had been entered in the first place.
- A rating from paper that comes last in its day leaves the same ratings kept as if it had been saved at the end of that day. Where it comes within its day is only tested.

The last two assume that no two ratings that count have the same place in the order, which is only tested.

### What's saved

These hold for every change to the data, even by code that's added later.

- No rating is erased or changed, apart from its observer rewording its note. Each records who entered it, and is labeled blind just if that was a field worker.
- A person has at most one rating from the field that counts for a log in a year. Only they can correct or withdraw it, and it then never counts again. Only a correction takes an earlier rating's place.
- A paper sheet is saved whole, in its owner's name, and is never changed or removed.
- No log is removed, and a former tag always leads to the log that had it last.
- Only a leader adds or edits a log, reviews a rating, asks for a visit, cancels one or names someone else.
- A request for a visit stays answered only while its answer counts. Nobody whom it lists as having rated the log already can answer it. Making that list is only tested.

### Rating, paper sheets and imports

- Rating or withdrawing succeeds exactly when the log is in the survey and the person's screen is up to date, unless they're at the limit of 20 ratings. It does what they asked to their own rating of that log, and to no other. Sending the same class again can't change what's kept.
- A paper sheet is accepted exactly when its day is from January 1 to today, and it has 1 to 500 lines, each for a different log that's in the survey under that tag. The person must have no rating of those logs from the field that counts this year, and be under the limit of 20. Each line then becomes a rating of that day, and answers any request for a visit that was waiting for them.
- A person sees their own sheets of this year, last entered first, with each one's dates and how many of its ratings count. They can withdraw just those, which takes back those ratings and reopens the requests that they answered.
- An import's ratings are marked as imported and aren't dated after today. It withdraws none, and never adds a log under a known former tag.

### Printing only the logs that are left

- A leader's screen is sent exactly the logs that have a rating that counts in the year that it asks about. A log that someone's field sheet shows as rated has such a rating this year.
- The step that shortens the list drops exactly the logs that it's told are rated and unflagged. The rest keep their order and their flags.

Which logs are in the section, which are flagged, whose ratings to go by and drawing the list are only tested. So it isn't proved that the paper has every log that it should.

### What a field worker can learn

- The server only reads out a saved rating for a leader, or during its year for the person who made it in the field. It only reads out a review for a leader.
- A worker's field sheet, and the replies when they rate, withdraw, or enter, list or withdraw paper sheets, are the same whatever anyone else has rated or entered. Nor do they depend on any review, any imported rating, the worker's own earlier years, or a request for a visit that lists them as having rated the log already.
- When someone rates a log or enters a sheet, all that changes on other people's field sheets is that requests for visits end, whatever the class or note.

These proofs have three gaps:

- They treat the logs and their flags as known to all. A flag can hint that a log is in doubt, or show whether someone has rated it this year.
- They don't cover how long a call takes, nor a refusal by the checks in the next section, which can read any rating.
- They don't make a new call safe. Its code could still count ratings, see who entered them, test a guess at one, read a sheet's day and logs, or pass the wrong year. So each new call for workers needs a proof of its own.

## What's checked as it runs

The server refuses any change that breaks one of these rules.

- A class is from 1 to 5, and tags and names are unique.
- No rating is dated in the future, and none from the field is dated in the past unless it's a correction or from paper. An earlier year's can't be entered from paper, corrected or withdrawn. These checks allow a day for time zones.
- A person saves at most 20 ratings of a log from the field in a year, including those that they correct or withdraw. An import leaves a log with at most 2,000.

A new release also checks, as it starts, that each saved rating's log exists, that each rating that counts as someone's is their own, and that each answered visit has its rating.

## What's only tested

`stet test --scripts` runs the tests, which need Node 22.15 or later, Chromium and curl. Only they cover the following.

- The figures, the review queue, the download, the map and all else on the page are right. That includes which rating a doubt is set against, and whom a review is shown to blame. The main counts are compared with a plain model over generated seasons.
- The field sheet lists the right logs with the worker's own ratings, and shows any section that's in force. A printout shows no rating, and keeps each position on one line.
- A paper sheet is sent as it was typed, and a refusal names the right tags. Typing survives a refusal, a lost connection, a reload and a change of section, but isn't shown after the year turns.
- An import saves what its file says, or else tells the leader. A rename never makes a download add a rating.
- Visitors are refused, and so are workers at a leader's routes. No route at all tells a worker of a rating, sheet or review that they may not see.
- The data stays right through stale screens, races, lost replies, crashes and restarts. Scripts also run 540,000 ratings through the built server, try to flood one log, and enter the largest sheets.

## Limits

NOTES.md has the rules. These are the places where the app may surprise you.

### Rating

- “Blind” means that a field worker saved the rating, even one who was once a leader and has seen the log's history.
- The app can't tell a slip from a second look. A corrected class keeps the date and place of the rating that it corrects, so someone who has looked again should withdraw theirs and rate afresh, as the form says.
- On the field sheet, Enter opens the log with the tag that's typed, or else the only log that matches. So if A1 is retired, “A1” may open A10, and only the form's heading says so.
- Unsaved typing ends with the year, on a paper sheet and in the form for one log. Until then, a sheet that's being typed is kept on that device, for that account, until it's saved or discarded. After six months unopened it's erased with no message. Last year's stays in the browser's storage that long, though no screen shows it.

### Paper sheets

- “Only logs left to rate” goes by everyone's ratings on a leader's printout, but only by their own on a field worker's. So a leader prints what's left for the whole crew, and whoever is handed that can tell which logs have been rated, though never the class. It has the leader's own flags, so it leaves off a log that the leader rated before asking for a visit.
- Sections that are spelled differently, such as “North” and “north”, are two, so a printout of one leaves off the other's logs.
- The day of a visit is taken on trust. A leader can see when each sheet's ratings were entered, and its owner can withdraw one that has the wrong day.
- A sheet is typed in against the logs' present tags. A change of tag is noticed once a line has been typed, but not between printing and typing. So if two logs have swapped tags, its ratings go to the wrong ones with no warning.

### Importing and downloading

- Imported ratings go by name, so renaming someone parts them from theirs, which splits their figures and makes any repeats count again. Their ratings from the field follow them, and an older download doesn't add those again.
- An import refuses a log's former tag, and gives the present one. But a leader may give a former tag to any log by hand, and rows with it then go to that log, even from an older file. The preview gives no warning, so after two logs swap tags, an older download gives each the other's ratings for good. Tags that were changed before the release of January 2027 aren't known.
- An import never fills in the details of a log that's already here, even blank ones. Import the list of logs before their ratings, or each has to be edited by hand.
- A withdrawn rating keeps the same one out of an import. So an import can't put back one that was withdrawn by mistake.
- The download doesn't say which logs are retired, so reading it into an empty plot puts them back in the survey.

### Visits and people

- A request for a visit can end with no second look. Paper from before the request answers it. And “Flag them for the crew” renews the request on every unrated log, so someone who rated one and then withdrew can answer it.
- A leader isn't told when nobody can see a request for a visit, as when everyone has already rated that log this year.
- Disabling a leader doesn't end the invitations that they sent, even one to be a leader. Look under People for anyone who's marked “Invited”, and withdraw those.

### Large plots

- The plot as a whole has no size limit, and every screen loads with 1.8 million ratings.
- The download can't be had in parts, and has to fit in a request's 256 MB, which `memory` in `routes.config` would raise. If it's too large, it fails with “Something went wrong.” With 18,000 logs that each had 200 characters of directions, it worked at 450,000 ratings but not at 540,000.
- Print a very large plot by section. Chromium lays out 3,000 logs in seconds, but hadn't finished 18,000 after four minutes.

## Putting it online

Stet's pages are experimental, and `stet doc KNOWN.pages` lists their known bugs.

For a hosting service, run `stet release --verify --target x86_64-linux-gnu` and then `stet deploy docker`, which adds a Dockerfile and out/backup. Ship everything in out/, and give it these settings. `stet doc DEPLOY BACKUPS` has the rest.
- HOST=0.0.0.0 serves other machines, and PORT is 8080 by default. HOSTS lists the names that people call it by, separated by commas, such as notes.example.com or a router's nas.lan or nas.fritz.box. The server refuses any other, apart from an address or a local name such as localhost.
- STET_BEHIND_PROXY=https says that a proxy in front of it handles TLS. With no proxy, as on a local network, set it to `none`. Passwords and cookies then travel unencrypted.
- DATA is the folder that it saves in, which has to be on a disk that lasts. After the first start, set DATA_THERE=1, so that it won't start empty if that disk is missing. Back it up with `out/backup --from FOLDER --to NEW_FOLDER`, and never with cp.
- ADMIN_EMAIL and ADMIN_PASSWORD add the first plot leader. Use an address that's yours, since its mail can reset the password. If no leader can sign in, a new address adds another. Any leader can demote or disable the rest.
- TZ is the plot's time zone, such as America/New_York. It decides each rating's date, and when the year turns.
- SMTP is the mail relay's HOST:PORT, and SMTP_LOGIN is user:password@HOST if it needs a login. MAIL_FROM is the sender's address, and SITE_URL is where a mail's links lead.

## The code

src/ is the server, site/ is the page, and share/ is what both use. Start at src/decay.stet, which chooses the ratings to keep, src/state.stet, which says what's saved, and src/access.stet, which says who may see it. To use your own protocol's descriptions of the classes, edit share/stages.stet. AGENTS.md has the rest of what a programmer needs.
