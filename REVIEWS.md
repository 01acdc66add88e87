# Reviews

## 2027-01-09, of commit 4060599

I found two small bugs. Neither affects which ratings are kept, or shows a field worker a rating that isn't theirs.

### What I tried

- **On the built server:** 3,000 random histories with many ties, which all matched a search of every choice. One file imported four times at once, a restart, and a download read into an empty plot. Some 25 odd CSV files. A visitor and a worker at the leader's routes, and invitations with a name or address that's taken. Plots of 200,000 logs, and of 200 logs with 2,000 ratings each.
- **In scenes:** correcting, withdrawing and rating afresh, moving to another log partway through a rating, two devices, and lost and late replies. A half-typed sheet through reloads, a second tab and another person's sign-in. A leader demoted with a history open, and tabs left open over New Year.
- **In Chromium:** typing and saving a sheet of 500 lines on a slowed processor, printing the 2,500 logs that were left, and the main screens with 18,000 logs and 540,000 ratings.

### Bugs

**1. An import drops a spreadsheet's own “outcome” column without saying so.**

- Input: at /records, preview and import this file.

      tag,date,class,observer,outcome
      A1,2022-07-01,3,Tom,sampled for fungi

- Right answer: the preview says “It leaves out these columns: outcome.” NOTES.md says that it names each column that isn't saved, and README.md that an import saves what its file says or else tells the leader. The import screen doesn't say that this heading is special.
- What it did: the preview named no column, and the rating was saved without “sampled for fungi”. The leader can't add that later, since a second import leaves the row out as a repeat. A row whose outcome was “Withdrawn”, with a capital, was also saved as a rating that counts, with no word about the column.

**2. The field sheet can stick on one section, and hide logs that are still to rate.**

- Input: A1 is in North, B1 is in South, and C1 has no section. Ann opens /field and chooses North. The leader then retires B1, which is South's last log.
- Right answer: Ann can still choose the whole plot, or else is shown it. C1 is in the survey and she hasn't rated it (rule 2).
- What it did: the choice of section vanished, but North stayed in force. Her list and map left out C1, and nothing on that screen said that they were narrowed. The screens for printing and for entering a sheet left it out too, and had no choice of section either. A reload brought it back.

### For the owner to decide

I saw each of these. Most are limits that README.md or NOTES.md already names, but each could hurt someone. The likeliest to do lasting harm are first.

1. **Should a rating count twice if it's both imported and typed in from paper?** The leader imported Ann's 4 of February 1 and Tom's 2 of February 10, and Ann's was set aside. Ann then entered the same 4 from her paper. It counted twice, so Tom's was set aside instead, and nobody was told. In the other order, the import leaves the row out.
2. **Should an import warn of tags that have changed hands?** After A1 and A2 swapped tags, importing the plot's own earlier download gave each log the other's rating. The preview counts these as ordinary new ratings, and they can never be withdrawn. A paper sheet that's typed in after such a swap also goes to the other log, with no warning.
3. **Should a leader's printout for the crew keep every flagged log?** The leader rated A1, asked for a visit to it, and ticked “Only logs left to rate”. A1 was left off, since it isn't flagged on the leader's own sheet. That follows the ticket, but a crew that's handed this printout misses the visit.
4. **Should Enter open a log whose tag only contains what was typed?** With A1 retired, a worker who types “A1” and presses Enter gets the form for A10. Only its heading shows that it's another log.
5. **Is the download's limit high enough?** With 18,000 logs that each had 200 characters of directions, it worked at 450,000 ratings. At 540,000 the page said only “Something went wrong.”, and there's no way to download a part.
6. **Should “North” and “north” be one section, as they would be one tag?** They're two, so a printout of North leaves off a log in north.
7. **Is six months long enough to keep a half-typed sheet?** One that was typed on March 1 was still there on July 20, and in another run was gone on September 20, with no message. README.md said that it's kept until it's saved or discarded.
8. **Are these three still acceptable?** A former leader's rating is labeled blind even just after they've read that log's history. A worker can date a paper rating any day back to January 1. Renaming someone splits their figures between two observers if they have imported ratings.
