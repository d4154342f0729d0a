# Reviews

## 2027-01-08, at 3e92aa8

One small bug, and no wrong allocation or panic. Unless it says otherwise, each case starts from example/ with `--today 2027-01-07`, where Dev Patel is overdue and 36 hours short of Safety and code.

### What I tried
All of it was in the built program, on a terminal.

- 840 drawn apprentices, with caps, placements, other names and all six standings. Their standings and the figures on their screens matched a separate model, apart from the rows for unused and unsigned hours, which it didn't compare.
- Odd hours, dates from year 0 to 9999, the due date and the day after, a time zone, and names with accents, commas, line breaks and escape codes.
- Files that are empty, doubled, cut short, linked or replaced while open, and ones with stray quotes, a byte order mark or other line endings.
- 15,000 random keys while resizing from 1 by 1 to 200 by 60, on full and empty classes, and long names and lists at 80 by 24.
- Size. 300,000 records open in 0.7 s with 12 requirements and 40 kinds. 100 apprentices with 1,000 records each take 2 s with 100 requirements and 100 kinds, but 46 s with 300 of each.

### Bug
**A name with a Turkish ı doesn't match in capitals, so her hours can go uncredited without a word.**

- Input: give Dev the other name `Dev Yılmaz`, and add `DEV YILMAZ,2026-12-11,Volt,Inspections,36,yes` to records.csv, or else to past_records.csv. The same happens if the name is in `apprentice`.
- Right answer: in records.csv the row is his, and he's complete. In past_records.csv it's refused at line 6. README.md, NOTES.md and the ticket say that names match in any case, and YILMAZ is Yılmaz in capitals. `DEV Yılmaz` gets both of those answers.
- What it did: in records.csv it refused the row, with `there's no apprentice called "DEV YILMAZ"`. In past_records.csv it accepted the row, and showed him as overdue and 36 short, against rule 12.

### For the owner to decide
Each of these may be as intended, but can mislead the coordinator with no warning. The worst come first.

1. **Ditto marks swallow a row.** Add a column `notes` to records.csv, and then type these lines in a text editor. Dev should be complete, but is overdue and 8 short, and the last line is in no list. By CSV's rules, all between the two quotes is one cell.

       Dev Patel,2026-12-09,Volt,Inspections,10,yes,site B
       Dev Patel,2026-12-10,Volt,Inspections,18,yes,"
       Dev Patel,2026-12-11,Volt,Inspections,8,yes,"

2. **Time off doesn't stop a placement that it overlaps.** Book Carla Reyes for 150 hours of Motor starters from 2027-01-11 to 2027-02-07, and for 200 of Inspections and 60 of Conduit from 2027-02-08 to 2027-03-14. Add `Carla Reyes,On leave,Shop cleanup,2027-01-11,2027-03-14,0`. It's listed as time off, but she stays on track, with all 410 hours planned during her leave.
3. **Placements that aren't found are taken as none.** With `Ben Okafor,On leave,Conduit,2027-01-08,2027-04-30,0` in placements.csv, Ben is behind. He's on track if the file is called Placements.csv (on Linux), or if placements.csv is a broken link within the folder.
4. **A file that's cut short can be accepted.** Cut records.csv just after `Inspections,164,`. That row counts as unsigned, the later ones are gone, and Dev is 200 short.
5. **Someone exactly on pace can be told that she needs placing.** Take one requirement of 400 hours, and an apprentice from 2026-10-10 to 2027-02-06 with 100 signed hours of one qualifying kind and 200 of another. That's 300 in 90 days, with 30 to go. Her screen says that she needs 100 and her pace gives 100, but also that she'll be 0.01 short, since each kind is rounded down by itself. The placements ticket kept that rounding.
6. **A slip in a placement has no limit.** 800 hours of Inspections on one day is accepted, even with `--row-limit 420`, and clears Elin Berg's 200 hours of Safety and code from her forecast.

These gaps are already settled in README.md or NOTES.md, and are still as described there. An 18-hour shift entered again under the wrong year makes Dev complete, and so does 80 typed for 8.0 under `--row-limit 420`. Someone with 1,500 hours by March and none since is on track.
