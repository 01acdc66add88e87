# Notes

## Rules that must always hold

Who may see and do what:

1. A visitor sees nothing of the plot. People join only when a plot leader invites them.
2. A field worker sees the logs that are in the survey, and the ratings and paper sheets that they made this year. No screen, printout or refusal tells them of anyone else's, of an earlier year's, even their own, or of an imported rating, even one that they imported as a leader. Nor do they learn whether theirs was set aside, reviewed or repeated by an import.
3. Only a plot leader sees histories, doubts, reviews and the figures on observers. A leader's histories, reviews and download have every saved rating, including their own of earlier years.
4. Only a plot leader adds, edits or retires a log, asks for a visit or cancels one, reviews a rating, imports records or manages people.
5. Once the year turns, no field screen shows anyone a class or note that they typed in an earlier year, on a paper sheet or in the form for one log, whether or not it was saved.

Logs and people:

6. No log is ever removed. No two logs share a tag, and no two accounts share a name.
7. A log in the survey is never hidden from someone who's looking for it. “Show it on the map” shows its mark and its tag, uncovered, however crowded the plot. No screen is narrowed to a section without showing that and offering the whole plot, even if that's the only section.

Ratings:

8. A rating is a whole number from 1, freshly fallen, to 5, nearly soil.
9. No rating is ever erased or changed, though its observer may reword its note that year.
10. Nobody rates, or enters a sheet, in someone else's name. An imported rating is marked as imported, and records who entered it.
11. A rating is blind just if a field worker saved it. One that a plot leader saves, even as a correction, is never passed off as blind.
12. Each person has at most one rating from the field that counts for a log in a year. It counts until they correct or withdraw it, which only they can do, and only during that year. A withdrawn rating never counts again.
13. No rating is dated in the future. A fresh one from the field is dated the day that it's saved. One from paper is dated the day of the visit, which is in the year that it's entered.
14. A correction takes the date, and the place within that day, of the rating that it corrects, however often that's done. So it leaves the same ratings kept as if its class had been entered in the first place.

Histories:

15. A log's kept ratings never decrease over time, and are as many as possible. Of two choices that keep as many, the better keeps the newest rating on which they differ.
16. A review never changes which ratings are kept. It records a finding, and to settle a doubt the leader asks for another rating.
17. One person's rating of a log, on one day and with one class, never counts both from the field and from an import. While the one from the field counts, the imported one is a repeat, whichever was saved first.

Imports:

18. Renaming someone never makes the plot's own download add a rating.
19. No import adds a log under a known former tag.

Paper sheets:

20. A printout shows no rating at all. It never leaves off a surveyed log of its section that has no rating this year, or that's flagged for that person, and with “Only logs left to rate” unticked it leaves off none.
21. A sheet is saved whole and once, or not at all. Within the day of the visit, each of its ratings goes by when it was saved. So it follows a row for that day that was imported before the sheet was entered, and comes before a rating that's saved afterward.
22. Only whoever entered a sheet can withdraw it, and only during that year. That withdraws its ratings that still count, including corrections of them and those of logs retired since, but none that was made afresh.

## Other rules that a user would notice

The year:

- “This year” is the calendar year, so a field season that runs over New Year counts as two.
- A tab that can't reach the server at the plot's New Year goes by its own clock. Its field screens then say that the year has ended, until it has a connection.

Logs, sections and maps:

- Tags that differ only in case or spacing are the same tag.
- A retired log leaves the field sheet and can't be rated there. Its history still counts.
- The section that's chosen is the same on the field sheet, for printing and for entering. One that has no logs left isn't in force, and the whole plot is shown.
- On every map, a click on a pin that touches others offers all their tags, in tag order, and a pin that's alone opens its log. A click on the marked log also offers any that lie under its tag. A tag goes below its pin, or above if another tag is in the way, and is left off if both places are taken.

Rating a log:

- A plot leader may rate logs in the field too.
- Saving another class that year is a correction. The old class stays on record as withdrawn, and the log's page shows a leader the day that each correction was made. Corrections from the first releases aren't marked, and have the date and place that they were saved with.
- Saving the same class again that year changes only the note, and the rating keeps its date, its place and its review. A leader sees the first note and the latest.

Doubts and reviews:

- A 3 and then a 2 is a fall even within one summer, or one day. Two imported rows of one log and day go in the file's order.
- Two people are involved in a doubt: whoever made the rating that's set aside, and whoever made the nearest kept rating that contradicts it. The two parts are also counted separately.
- A rating has one review, which any leader may replace. It stays with the rating if that's later kept, corrected or withdrawn, or becomes a repeat. A finding that the other was off names that rating, and if a different one becomes the doubt's other side, the doubt has to be reviewed again. One with the same observer, date and class counts as the same, as when a class is corrected and then corrected back, or an imported rating becomes a repeat.
- A repeat is in no figure. The log's page lists it after those that count, and the download gives its outcome as “repeat”. It counts again once nothing matches it, as after a correction, a withdrawal or a rename.
- A leader's request for a visit shows, with no reason, to everyone who hasn't rated that log this year. Someone who had rated it when the leader asked can't see or answer it that year, even by withdrawing. It ends when one of the others rates the log, or that's retired, and comes back if that rating is withdrawn.

Printing:

- A printed sheet lists the surveyed logs of the plot or one section in tag order, with that person's flags for visits.
- “Only logs left to rate” is unticked whenever the screen for printing opens, and isn't printed. Ticking it leaves off each unflagged log with a rating that counts and is dated this year, whether that's kept or set aside. For a plot leader that includes imported ones, and a field worker's screen says that it goes by their own. The line under the title then says how many logs are listed, as in “North, 1 of 3 logs”. If there are none, “No logs are left to rate here.” takes the list's place.

Entering a paper sheet:

- A sheet may have logs from any sections. Its day has no default, and for an earlier year the refusal says to give the paper to the leader to import. A blank class means not visited, and a note with no class is refused.
- A refusal names the tag of every line that can't be saved. Such a line stays on the screen until the person leaves it out, or keeps it under its log's new tag.
- The log's page tells a leader that a rating came from paper and when the sheet was entered, and says so of its corrections too.
- A withdrawn sheet stays in its owner's list.

Importing and downloading:

- An import adds the whole file or none of it, up to 5 MB. Its dates run from 1900 to today, and a note with no rating is refused. A new log takes its details from its first row.
- A row is left out if the log already has a rating with that date, class and observer, or if its “outcome” is “withdrawn”, in any capitals. One that a download marked as made in the field is also left out if the log has a rating from the field, counting or withdrawn, with that date and class, whoever made it.
- The preview names each column that isn't saved if any row has something there, such as a download's “origin” and “outcome”.
- A former tag is refused in the preview too, and even in a row that would be left out. The refusal gives the first such line.
- An observer's name is matched whatever its case and the spaces between its words. Imported ratings all count unless they're repeats, even several by one person in a year, and can't be withdrawn.
- The download has a row for each rating, and a row with no rating for each log that has none that counts. Its last column, “entered”, has the day that each rating from the field was saved, which for a correction is the day that it was made. It's blank for an imported one.
