# Notes

## Open questions about the spec

- Does the end of the year also hide a plot leader's own paper ratings from them? The ticket says that no screen may show “anyone” what they typed on a sheet in an earlier year, but also that the leader still sees the saved ratings. We take it to mean the field screens. So a leader's typing ends with the year as a worker's does, and their histories, reviews and download still have every saved rating, including their own.

## Rules that must always hold

Who may see and do what:

1. A visitor sees nothing of the plot. People join only when a plot leader invites them.
2. A field worker sees the logs that are in the survey, and the ratings that they made in the field this year, which include those from paper. They never see a rating from an earlier year, even their own, nor anyone else's, nor an imported one, even if they imported it as a leader. Nor do they learn whether theirs was set aside or reviewed.
3. Only a plot leader sees histories, doubts, reviews and the figures on observers.
4. Only a plot leader adds, edits or retires a log, asks for a visit or cancels one, reviews a rating, imports records or manages people.

Ratings:

5. A rating is a whole number from 1, freshly fallen, to 5, nearly soil.
6. No rating is ever erased or changed, though its observer may reword its note that year. No log is ever removed.
7. Nobody rates, or enters a sheet, in someone else's name. An imported rating is marked as imported, and records who entered it.
8. A rating is blind just if a field worker saved it, even one who was once a leader. One that a plot leader saves, even as a correction, is never passed off as blind.
9. Each person has at most one rating from the field that counts for a log in a year. It counts until they correct or withdraw it, which only they can do, and only during that year. A withdrawn rating never counts again.
10. No rating is dated in the future, and one from the field is dated the day that it's saved, unless it's from paper or a correction. One from paper is dated the day of the visit, which is in the year that it's entered. A correction takes the date, and the place within that day, of the rating that it corrects, however often that's done.
11. No two logs share a tag, and no two accounts share a name.

Histories:

12. A log's kept ratings never decrease over time.
13. As many ratings as possible are kept.
14. Where several choices keep as many, the newer ratings are kept. Of two such choices, the better keeps the newest rating on which they differ.
15. A review never changes which ratings are kept. It records a finding, and to settle a doubt the leader asks for another rating.
16. Correcting a class leaves the same ratings kept as if that class had been entered in the first place.

Imports:

17. Renaming someone never makes the plot's own download add a rating.
18. No import adds a log under a known former tag.

Paper sheets:

19. A sheet is saved whole and once, or not at all. Within the day of the visit, each of its ratings goes by when it was saved. So it follows a row for that day that was imported before the sheet was entered, and comes before a rating that's saved afterward.
20. Printing, entering and withdrawing a sheet, and their refusals, tell a field worker nothing of anyone else's ratings or sheets, or of earlier years'. A printout shows no rating at all.
21. Only whoever entered a sheet can withdraw it, and only during that year. That withdraws its ratings that still count, including corrections of them and those of logs retired since, but none that was made afresh.
22. A printout never leaves off a surveyed log of its section that has no rating this year, or that's flagged for that person. With “Only logs left to rate” unticked, it leaves off none.
23. Once the year turns, no screen shows anyone a class or note that they typed on a sheet in an earlier year, whether or not it was saved. That includes the form for rating one log. The exception is a plot leader's view of the saved records, which has everyone's ratings.

Repeats:

24. One person's rating of a log, on one day and with one class, never counts both from the field and from an import. While the one from the field counts, the imported one is a repeat, and a field worker is told nothing of it.

Finding a log:

25. A log in the survey is never hidden from someone who's looking for it. “Show it on the map” shows its mark and its tag, uncovered, however crowded the plot. No screen is narrowed to a section without showing that, and offering the whole plot.

## Other rules that a user would notice

- "This year" is the calendar year in the server's time zone, so a field season that runs over New Year counts as two.
- Ratings go by their date, and within a day by when they were first saved. So a 3 and then a 2 in one summer, or one day, is a fall. Two imported rows of one log and day go in the file's order, as the import screen says.
- Two people are involved in a doubt: whoever made the rating that's set aside, and whoever made the nearest kept rating that contradicts it. The two parts are also counted separately.
- Tags that differ only in case or spacing are the same tag.
- On every map, a click on a pin that touches others offers all their tags, in tag order, and a pin that's alone opens its log. A click on the marked log also offers any that lie under its tag. A tag goes below its pin, or above if another tag is in the way, and is left off if both places are taken.
- A retired log leaves the field sheet and can't be rated there. Its history still counts.
- A plot leader may rate logs in the field too.
- Saving another class that year is a correction. The old class stays on record as withdrawn, with any review, and is neither kept nor set aside. Someone who has really looked again withdraws their rating and rates afresh, and the form says so. The log's page shows a leader the day that each correction was made.
- Corrections that were saved before they took the first date keep the date and place that they were saved with, and aren't marked as corrections.
- Saving the same class again that year changes only the note, and the rating keeps its date, its place and its review. A leader sees the first note and the latest.
- A person can save 20 ratings of one log in a year, counting those that they correct or withdraw. The plot as a whole has no size limit.
- A printed sheet lists the surveyed logs of the plot or one section in tag order, with that person's flags for visits. The section that's chosen is the same on the field sheet, for printing and for entering. Each position is printed on one line.
- While a section is in force, each of those three screens offers the choice, even if it's the only section. One that has no logs left isn't in force, and the whole plot is shown.
- “Only logs left to rate” is unticked whenever the screen for printing opens, isn't printed, and affects no other screen. It leaves off each unflagged log with a rating that counts and is dated this year, whether that's kept or set aside. For a plot leader that's anyone's rating, from a phone, from paper or imported. For a field worker it's only their own from the field, and the screen says so.
- With that box ticked, the line under the title says how many of the surveyed logs there are listed, as in “North, 1 of 3 logs”. If there are none, “No logs are left to rate here.” takes the list's place.
- A paper sheet has 1 to 500 ratings, from any sections, and no log twice. Its day has no default, and runs from January 1 to today. For an earlier year, the refusal says to give the paper to the leader to import. A blank class means not visited, and a note with no class is refused.
- A sheet is refused, naming every such tag, if the person has a rating that counts for one of its logs this year or has saved 20 of it, or if a log has been retired or retagged since its line was typed. Such a line stays on the screen until they leave it out, or keep it under its new tag. What's typed survives a refusal, a lost connection, a reload and a change of section, until the year turns.
- A tab that can't reach the server at the plot's New Year goes by its own clock. Its field screens then say that the year has ended, until it has a connection.
- A rating from paper is otherwise an ordinary one from the field, and answers a request for a visit whatever its day. The log's page tells a leader that it came from paper and when the sheet was entered, and says so of its corrections too.
- Each person sees the sheets that they've entered this year, newest entry first, with each one's day and how many of its ratings still count. A withdrawn sheet stays listed, and its ratings still count toward the limit of 20.
- The download's last column, “entered”, has the day that each rating from the field was saved, which for a correction is the day that it was made. It's blank for an imported one.
- An import adds the whole file or none of it, up to 5 MB, and can't take a log past 2,000 ratings. Its dates run from 1900 to today. A row is left out if the log already has a rating with that date, class and observer, or if its “outcome” is “withdrawn”, in any capitals. One that a download marked as made in the field is also left out if the log has a rating from the field, counting or withdrawn, with that date and class, whoever made it. The preview names each column that isn't saved if any row has something there, such as a download's “origin” and “outcome”, and a note with no rating is refused.
- A file is refused, in the preview too, if any row has a tag that no log has now but one had before, even a row that would be left out. The refusal gives the first such line, its tag, and the present tag of the log that had it last.
- Imported ratings belong to an observer by name, whatever its case and the spaces between its words. They all count unless they're repeats, even several by one person in a year, and can't be withdrawn.
- A repeat goes by the person's present name, matched in the same way, whenever the two ratings were saved. It stays on record with any review, but is neither kept nor set aside, and is in no figure. The log's page lists it after those that count, and the download gives its outcome as “repeat”. It counts again once nothing matches it, as after a correction, a withdrawal or a rename.
- A rating has one review, which any leader may replace. It stays with the rating if that's later kept or withdrawn. A finding that the other was off names that rating, and if a different one becomes the doubt's other side, the doubt has to be reviewed again. One with the same observer, date and class counts as the same, as when a class is corrected and then corrected back, or an imported rating becomes a repeat.
- A leader's request for a visit shows, with no reason, to everyone who hasn't rated that log this year. Someone who had rated it when the leader asked can't see or answer it that year, even by withdrawing. It ends when one of the others rates the log, or that's retired, and comes back if that rating is withdrawn. So the crew may guess that a flagged log is in doubt, and can tell which logs someone has rated this year, though never the class.
