# Reviews

The four bugs below have since been fixed, and an imported rating no longer counts beside the same one from the field. The owner has settled the other questions as the program answers them, and README.md or NOTES.md gives each.

## 2027-01-09, of commit 4060599

I found two small bugs. Neither affects which ratings are kept, or shows a field worker a rating that isn't theirs.

### What I tried

- **On the built server:** 3,000 random histories with many ties, which all matched a search of every choice. One file imported four times at once, a restart, and a download read into an empty plot. Some 25 odd CSV files. A visitor and a worker at the leader's routes, and invitations with a name or address that's taken. Plots of 200,000 logs, and of 200 logs with 2,000 ratings each.
- **In scenes:** correcting, withdrawing and rating afresh, moving to another log partway through a rating, two devices, and lost and late replies. A half-typed sheet through reloads, a second tab and another person's sign-in. A leader demoted with a history open, and tabs left open over New Year.
- **In Chromium:** typing and saving a sheet of 500 lines on a slowed processor, printing the 2,500 logs that were left, and the main screens with 18,000 logs and 540,000 ratings.

### Bugs

**1. An import drops a spreadsheet's own “outcome” column without saying so.**

- Input: at /records, preview and import this file.

      tag,date,class,observer,outcome
      A1,2022-07-01,3,Tom,sampled for fungi

- Right answer: the preview says “It leaves out these columns: outcome.” NOTES.md says that it names each column that isn't saved, and README.md that an import saves what its file says or else tells the leader. The import screen doesn't say that this heading is special.
- What it did: the preview named no column, and the rating was saved without “sampled for fungi”. The leader can't add that later, since a second import leaves the row out as a repeat. A row whose outcome was “Withdrawn”, with a capital, was also saved as a rating that counts, with no word about the column.

**2. The field sheet can stick on one section, and hide logs that are still to rate.**

- Input: A1 is in North, B1 is in South, and C1 has no section. Ann opens /field and chooses North. The leader then retires B1, which is South's last log.
- Right answer: Ann can still choose the whole plot, or else is shown it. C1 is in the survey and she hasn't rated it (rule 2).
- What it did: the choice of section vanished, but North stayed in force. Her list and map left out C1, and nothing on that screen said that they were narrowed. The screens for printing and for entering a sheet left it out too, and had no choice of section either. A reload brought it back.

### For the owner to decide

I saw each of these. Most are limits that README.md or NOTES.md already names, but each could hurt someone. The likeliest to do lasting harm are first.

1. **Should a rating count twice if it's both imported and typed in from paper?** The leader imported Ann's 4 of February 1 and Tom's 2 of February 10, and Ann's was set aside. Ann then entered the same 4 from her paper. It counted twice, so Tom's was set aside instead, and nobody was told. In the other order, the import leaves the row out.
2. **Should an import warn of tags that have changed hands?** After A1 and A2 swapped tags, importing the plot's own earlier download gave each log the other's rating. The preview counts these as ordinary new ratings, and they can never be withdrawn. A paper sheet that's typed in after such a swap also goes to the other log, with no warning.
3. **Should a leader's printout for the crew keep every flagged log?** The leader rated A1, asked for a visit to it, and ticked “Only logs left to rate”. A1 was left off, since it isn't flagged on the leader's own sheet. That follows the ticket, but a crew that's handed this printout misses the visit.
4. **Should Enter open a log whose tag only contains what was typed?** With A1 retired, a worker who types “A1” and presses Enter gets the form for A10. Only its heading shows that it's another log.
5. **Is the download's limit high enough?** With 18,000 logs that each had 200 characters of directions, it worked at 450,000 ratings. At 540,000 the page said only “Something went wrong.”, and there's no way to download a part.
6. **Should “North” and “north” be one section, as they would be one tag?** They're two, so a printout of North leaves off a log in north.
7. **Is six months long enough to keep a half-typed sheet?** One that was typed on March 1 was still there on July 20, and in another run was gone on September 20, with no message. README.md said that it's kept until it's saved or discarded.
8. **Are these three still acceptable?** A former leader's rating is labeled blind even just after they've read that log's history. A worker can date a paper rating any day back to January 1. Renaming someone splits their figures between two observers if they have imported ratings.

## 2027-01-09, second review, of commit 057fe72

I looked where the first review didn't, and found two more small bugs. Neither changes a saved rating, or shows a field worker anyone else's. The code hasn't changed since that review, so its bugs and questions are still open.

### What I tried

- **Accounts:** invitations that are sent again, withdrawn or disabled, and two leaders demoting each other at once. Restarts with a demoted leader's or a worker's address as ADMIN_EMAIL, and with a misspelled time zone.
- **Figures:** the observers' counts and pairs, the yearly bars and every page of the review queue, for 600 random logs. All matched a separate calculation.
- **Imports:** files of nearly 5 MB, the server killed during one, a file that changed after its preview, and one that's empty, too large or not UTF-8. A file of 700,000 bare tags was refused for lack of memory, which no real plot should meet.
- **In Chromium:** two leaders editing one log or reviewing one doubt, and Back and a second tab after signing out. Odd names in links and filters, odd coordinates, the leader's screens on a phone, crowded maps, and printing in dark mode. Rating and typing a sheet over plain HTTP, as on a local network.
- **In scenes:** what a paper sheet leaves on the device for the next season.

### Bugs

**1. The map can hide a log completely, even under “Show it on the map”.**

- Input: import this file. A worker opens A1 from the list and presses “Show it on the map”.

      tag,east,north
      A1,50,50
      A2,50.1,50
      A3,0,0
      A4,200,200

- Right answer: A1's pin is marked, since finding that log is what this map is for. Fallen logs often lie across each other.
- What it did: no pin was marked. A2's plain pin covered A1's, and their tags were drawn over each other. Zooming all the way in didn't part them. On the field sheet's map, clicking A1's pin opened the form for A2, and the same happened with two logs a meter apart.
- It also happens by chance. With 1,000 logs scattered over 500 by 500 m, the map for A5 marked nothing. Going by where the pins were drawn, 5 of those logs were wholly covered, and 125 in a plot of 3,000.

**2. A field worker can be shown their own ratings of last year, filled in on this year's sheet.**

- Input: on 2027-11-10, Ann enters a sheet for November 9 with A1 as 4 and A2 as 2. It's saved, but the reply is lost and she closes the tab. On 2028-04-10 she opens “Enter a sheet” on that device. It says “This may already have been saved”, and asks her to check and say which. Nothing that she can see now shows that sheet, so she presses “It wasn't saved”.
- Right answer: she isn't shown the classes. Rule 2 says that a worker never sees a rating from an earlier year, even their own.
- What it did: it filled in 4 for A1 and 2 for A2, under “You typed this earlier, and it hasn't been saved.” Both are saved ratings of 2027, and she hadn't yet rated either log in 2028.

### For the owner to decide

I saw each of these. They follow NOTES.md or the screens' own words, or those are silent, but each could hurt someone. The first three all cost a leader the second opinion that they asked for.

1. **Should old paper answer a new request for a visit?** The leader asked for a visit on January 9, and Ann then typed in her sheet of January 2. The flag went, though nobody had been back to the log.
2. **Should “Flag them for the crew” leave an existing request alone?** Ann rated A1, the leader asked for a visit, and Ann withdrew, which rightly left it flagged for Bo and not for her. The leader then pressed that button for the other unrated logs. Ann now had A1's flag too, and rating it again took it off Bo's sheet.
3. **Should a leader be told when nobody can see a request?** Once everyone had rated A2, asking for a visit succeeded, and A2 counted as flagged for the leader. It was flagged on nobody's sheet.
4. **Should disabling a leader end the invitations that they sent?** Bo, a leader, invited a second address as a leader and was then disabled. The link still worked, and that account could demote the first leader. The only sign beforehand is a row marked “Invited” under People.
5. **Should an import fill in a log's blank details?** After a log had been added by its tag alone, a file with its species, section and position changed nothing. The preview said only “This file adds 0 logs and 0 ratings”. So a leader who imports old ratings before the list of logs has to edit each log by hand.
6. **Should the download say which logs are retired?** It doesn't, so reading it into an empty plot put a retired log back in the survey, with no warning.
7. **Should a withdrawn rating keep an import out?** Ann withdrew her 2, and the leader's import of that same rating was left out as a repeat, though none counted. Once the year has turned, an import is the only way to put back one that was withdrawn by mistake.
