# Logs Don't Get Fresher

Each year, field workers rate a forest plot's fallen logs from 1, freshly fallen, to 5, nearly soil. A log can't become less rotten, so a falling rating means that someone misjudged. This app sets aside the fewest ratings that leave each history making sense.

- **Field workers** get a sheet and a map for their phones, with a drawing of each class. They rate blind, and see only their own ratings of this year. Saving needs a connection, so for days with no signal they print a paper sheet and type it in later.
- **Plot leaders** see each history, review the doubts, ask for another visit, and learn which observers are most often involved. They invite the crew, and import and download records as CSV.

NOTES.md has the rules. Keep these limits in mind:

- "Blind" means that a field worker saved the rating, even one who was once a leader and has seen the log's history.
- The day of a visit on a paper sheet is taken on trust. A leader can see when each sheet's ratings were entered, and its owner can withdraw one that has the wrong day.
- “Only logs left to rate” goes by everyone's ratings on a leader's printout, but only by their own on a field worker's. So a leader prints what's left for the whole crew, and whoever is handed that can tell which logs have been rated, though never the class.
- A sheet is typed in against the logs' present tags. A change of tag is noticed once a line has been typed, but not between printing and typing.
- Print a very large plot by section. Chromium lays out 3,000 logs in seconds, but hadn't finished 18,000 after four minutes.
- A sheet that's being typed is kept on that device, for that account, until it's saved or discarded.
- The app can't tell a slip from a second look. A corrected class keeps the date and place of the rating that it corrects, so someone who has looked again should withdraw theirs and rate afresh.
- Imported ratings go by name, so renaming someone parts them from theirs. Their ratings from the field follow them, and an older download doesn't add those again.
- An import refuses a log's former tag, and gives the present one. But a leader may give a former tag to any log by hand, and rows with it then go to that log, even from an older file. Tags that were changed before this release (January 2027) aren't known.

## Starting it

    ADMIN_EMAIL=you@example.com ADMIN_PASSWORD=a-long-password stet run

Open http://127.0.0.1:8080, and sign in as that plot leader. Until mail is set up, invitations are printed by the server.

For something to look at, import the made-up sample/plot.csv at /records. Ratings can't be erased, so start that trial with `DATA=tmp/trial`.

`stet prove` proves the claims, and `stet test --scripts` runs the tests, which need Node 22.15 or later, Chromium and curl.

## What's proved

The proofs take Stet's store, accounts and time zones on trust, including that a later rating gets a later id. They say nothing of a call that panics.

Of each history that's worked out for a leader, from any saved rows (src/history.stet and src/decay.stet):
- It has every rating of the log once, with its own date, class, observer, first and latest note, day of correction, day of entry from paper and review. The withdrawn ones are listed apart, and the rest go by date and then by when they were saved. A correction goes by when the first class was.
- The kept ratings never decrease, even within a day.
- No such choice keeps more, and of those that keep as many, this one favors the newer ratings.
- Each doubt's other side is a kept rating that contradicts it.
- What's kept depends only on the ratings and on which are withdrawn, so never on a review.
- A correction that has its slip's date and place leaves the same ratings kept as if its class had been entered in the first place. This takes as given that no two ratings that count share a place, which today's mutations are only tested for.
- A rating from paper that's the last of its day leaves the same ratings kept as if it had been saved at the end of that day. This takes the same as given. That it follows the day's ratings that were saved before it, and no later one, comes from its id and is only tested.

Those proofs stop at the history that a log's page is sent. Apart from the list of rated logs below, what's made from histories is only tested.

Of printing only the logs that are left (src/overview.stet, src/field.stet and site/src/print_screen.stet):
- A leader is sent just the logs that have a rating that counts and is dated in the year that's asked for.
- A log that someone's own sheet shows as rated has such a rating this year. That the sheet shows all of theirs is only tested.
- Given a list of rated logs, the printout leaves off just those that aren't flagged, and keeps the rest in order with their flags. Given an empty list, it leaves off none. That the screen passes the right list for the person, the year and the box is only tested.

Of every mutation, including any that's added later (src/state.stet):
- No rating is erased or changed, and no log is removed. Only its observer can reword a rating's note, while it counts.
- A rating records who entered it. A worker's is labeled blind, and a leader's never is.
- A new rating from the field counts, and only its observer can make it stop counting. Once withdrawn, it stays so.
- A correction has the date, the place and any paper sheet of the rating that it corrects, and nothing else takes an earlier rating's place.
- A paper sheet is saved in its owner's name, with a rating for each log that it lists, and is never changed or removed. Apart from corrections, a rating from paper is only added along with its sheet, and has that sheet's day.
- A person only stands by their own rating from the field, and by at most one for a log in a year.
- A change that saves a review adds and withdraws no rating.
- When a log's tag changes, the old one is remembered. It's never forgotten, and leads to the log that had it last.
- Only a leader adds or edits a log, reviews a rating, asks for a visit, cancels one or names someone else.
- A request for a visit only stays answered while its answer is a rating that counts, by someone whom it doesn't list as having rated already. Making that list is only tested.

Of today's mutations (src/field.stet, src/paper.stet, src/records.stet and src/reviews.stet):
- Rating or withdrawing succeeds just when the log is in the survey and the caller's line on the sheet is up to date, unless the limit below refuses it. It affects no rating but their own of that log, for this year.
- After rating, they stand by the class and note that they sent. A fresh rating has that day's date in the server's time zone, and a correction records that as the day it was made.
- Sending the same class again adds and withdraws no rating, so rewording a note can't change what's kept.
- A sheet is accepted just when its day is from January 1 to today, it has 1 to 500 lines and no log twice, and each log is in the survey under that tag, has no rating of theirs that counts this year, and is under their limit of 20. Otherwise nothing changes. Which tags the refusal names is only tested.
- They then stand by each line's class and note, dated that day and marked as entered today. No other rating is added or withdrawn, and the requests for visits that were waiting for those are answered. None of its lines can be saved again while that rating counts.
- Withdrawing a sheet succeeds just for the caller's own of this year. It withdraws those of its ratings that still count, including corrections, and no other of theirs that year, and brings back the requests that they answered.
- Someone's list has each of their sheets of this year, from the highest number down, with its days and how many of its ratings count.
- An import's ratings are marked as imported and aren't dated after today, and it withdraws none.
- An import never adds a log from a row whose tag is a known former one.
- A review is saved as it was sent, under its writer and the rating that it's about. If the other was off, it records which that was.

Of what a worker can learn (src/access.stet, src/main.stet and src/secrecy.stet):
- In any query or mutation, a saved rating can only be opened for a leader, or during its year for the person who made it in the field. A review can only be opened for a leader. The rules that check each change can open them too. This trusts a call to pass on the server's real time, which is proved only of the calls below.
- The sheet, and each reply or refusal to rating and withdrawing, depend on no review and on no rating but the caller's own of this year. Nor do they depend on a request for a visit that lists the caller as having rated already.
- When someone rates a log, all that others can notice there is that a request for a visit has ended, whatever the class or note.
- The list of sheets, and each reply or refusal to entering or withdrawing one, depend on no more than that and the caller's own sheets and withdrawn ratings of this year.
- When someone enters a sheet, all that changes on other people's field sheets is that requests for visits have ended.

The last four cover just those six calls, and not how long they take, nor the checks below. They treat the logs and the other open requests for visits as known to all, though a leader may ask for a visit because of a doubt. Any code can still count ratings, and read a sheet's day and logs, so a new call for workers needs a proof of its own.

## What's checked on every change

A class is from 1 to 5, and tags and names are unique. No rating is dated in the future, none from the field is dated in the past unless it's a correction or from paper, and an earlier year's can't be entered from paper, corrected or withdrawn. Those three checks allow a day for time zones.

A person saves at most 20 ratings of a log from the field in a year, and an import leaves a log with at most 2,000. The plot as a whole has no limit. Every screen loads with 1.8 million ratings, but the download has to fit in a request's 256 MB, which `memory` in `routes.config` would raise.

A new release also checks, as it starts, that each saved rating's log exists, that everyone stands by their own ratings, and that each answered visit has its rating.

## What's only tested

- That the sheet lists the right logs and shows a worker their own rating, and that an import saves what its file says or else tells the leader.
- That a printout shows no rating, counts its logs rightly and keeps each position on one line, that the page sends a sheet as it was typed, and that typing survives a refusal, a lost connection, a reload and a change of section.
- That a rename never makes a download add a rating, and what the refusal of a former tag says. src/old_files.tests compares imports with a plain list, over generated changes of name and tag.
- That visitors, and workers at a leader's routes, are refused. That includes managing people.
- That no route tells a worker of someone else's rating, note, sheet or withdrawal, a review, an import, or their own rating or sheet from an earlier year.
- That a doubt's other side is the nearest, whom a review is shown to blame, toss-ups, the overview, the review queue, the observers' figures, downloading and all that the page shows. src/model.tests compares the main counts, the paper sheets and the requests for visits with a plain list, over generated seasons.
- Stale screens, races, lost replies, crashes and restarts. Scripts also run 540,000 ratings through the built server, try to flood one log, and enter the largest sheets.

## The code

src/ is the server, site/ is the page, and share/ is what both use. Start at src/decay.stet, src/state.stet and src/access.stet. To use your own protocol's descriptions of the classes, edit share/stages.stet.

The page uses Stet's look, data tables, dialogs, menus, tabs, toasts, tooltips, drafts, uploads, icons and zoomable frame. Stet has no part for charts, so those and the map are drawn here. We left the combobox, since the sheet's search filters the list that's already showing, and shortcuts, since radio buttons already take the arrow keys. A paper sheet is typed into plain boxes in a data table. We left its grid, which holds an edit back until Enter or Tab. With boxes, each key goes straight into the stored draft, and the screen looks like the paper.

## Putting it online
Stet's pages are experimental, and `stet doc KNOWN.pages` lists their known bugs.

For a hosting service, run `stet release --verify --target x86_64-linux-gnu` and then `stet deploy docker`, which adds a Dockerfile and out/backup. Ship everything in out/, and give it these settings. `stet doc DEPLOY BACKUPS` has the rest.
- HOST=0.0.0.0 serves other machines, and PORT is 8080 by default. HOSTS lists the names that people call it by, separated by commas, such as notes.example.com or a router's nas.lan or nas.fritz.box. The server refuses any other, apart from an address or a local name such as localhost.
- STET_BEHIND_PROXY=https says that a proxy in front of it handles TLS. With no proxy, as on a local network, set it to `none`. Passwords and cookies then travel unencrypted.
- DATA is the folder that it saves in, which has to be on a disk that lasts. After the first start, set DATA_THERE=1, so that it won't start empty if that disk is missing. Back it up with `out/backup --from FOLDER --to NEW_FOLDER`, and never with cp.
- ADMIN_EMAIL and ADMIN_PASSWORD add the first plot leader. Use an address that's yours, since its mail can reset the password. If no leader can sign in, a new address adds another. Any leader can demote or disable the rest.
- TZ is the plot's time zone, such as America/New_York. It decides each rating's date, and when the year turns.
- SMTP is the mail relay's HOST:PORT, and SMTP_LOGIN is user:password@HOST if it needs a login. MAIL_FROM is the sender's address, and SITE_URL is where a mail's links lead.
