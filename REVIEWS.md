# Reviews

## 2027-01-08, at 3e92aa8

One small bug, and no wrong allocation or panic. Unless it says otherwise, each case starts from example/ with `--today 2027-01-07`, where Dev Patel is overdue and 36 hours short of Safety and code.

### What I tried
All of it was in the built program, on a terminal.

- 840 drawn apprentices, with caps, placements, other names and all six standings. Their standings and the figures on their screens matched a separate model, apart from the rows for unused and unsigned hours, which it didn't compare.
- Odd hours, dates from year 0 to 9999, the due date and the day after, a time zone, and names with accents, commas, line breaks and escape codes.
- Files that are empty, doubled, cut short, linked or replaced while open, and ones with stray quotes, a byte order mark or other line endings.
- 15,000 random keys while resizing from 1 by 1 to 200 by 60, on full and empty classes, and long names and lists at 80 by 24.
- Size. 300,000 records open in 0.7 s with 12 requirements and 40 kinds. 100 apprentices with 1,000 records each take 2 s with 100 requirements and 100 kinds, but 46 s with 300 of each.

### Bug
**A name with a Turkish ı doesn't match in capitals, so her hours can go uncredited without a word.**

- Input: give Dev the other name `Dev Yılmaz`, and add `DEV YILMAZ,2026-12-11,Volt,Inspections,36,yes` to records.csv, or else to past_records.csv. The same happens if the name is in `apprentice`.
- Right answer: in records.csv the row is his, and he's complete. In past_records.csv it's refused at line 6. README.md, NOTES.md and the ticket say that names match in any case, and YILMAZ is Yılmaz in capitals. `DEV Yılmaz` gets both of those answers.
- What it did: in records.csv it refused the row, with `there's no apprentice called "DEV YILMAZ"`. In past_records.csv it accepted the row, and showed him as overdue and 36 short, against rule 12.

### For the owner to decide
Each of these may be as intended, but can mislead the coordinator with no warning. The worst come first.

1. **Ditto marks swallow a row.** Add a column `notes` to records.csv, and then type these lines in a text editor. Dev should be complete, but is overdue and 8 short, and the last line is in no list. By CSV's rules, all between the two quotes is one cell.

       Dev Patel,2026-12-09,Volt,Inspections,10,yes,site B
       Dev Patel,2026-12-10,Volt,Inspections,18,yes,"
       Dev Patel,2026-12-11,Volt,Inspections,8,yes,"

2. **Time off doesn't stop a placement that it overlaps.** Book Carla Reyes for 150 hours of Motor starters from 2027-01-11 to 2027-02-07, and for 200 of Inspections and 60 of Conduit from 2027-02-08 to 2027-03-14. Add `Carla Reyes,On leave,Shop cleanup,2027-01-11,2027-03-14,0`. It's listed as time off, but she stays on track, with all 410 hours planned during her leave.
3. **Placements that aren't found are taken as none.** With `Ben Okafor,On leave,Conduit,2027-01-08,2027-04-30,0` in placements.csv, Ben is behind. He's on track if the file is called Placements.csv (on Linux), or if placements.csv is a broken link within the folder.
4. **A file that's cut short can be accepted.** Cut records.csv just after `Inspections,164,`. That row counts as unsigned, the later ones are gone, and Dev is 200 short.
5. **Someone exactly on pace can be told that she needs placing.** Take one requirement of 400 hours, and an apprentice from 2026-10-10 to 2027-02-06 with 100 signed hours of one qualifying kind and 200 of another. That's 300 in 90 days, with 30 to go. Her screen says that she needs 100 and her pace gives 100, but also that she'll be 0.01 short, since each kind is rounded down by itself. The placements ticket kept that rounding.
6. **A slip in a placement has no limit.** 800 hours of Inspections on one day is accepted, even with `--row-limit 420`, and clears Elin Berg's 200 hours of Safety and code from her forecast.

These gaps are already settled in README.md or NOTES.md, and are still as described there. An 18-hour shift entered again under the wrong year makes Dev complete, and so does 80 typed for 8.0 under `--row-limit 420`. Someone with 1,500 hours by March and none since is on track.

## 2027-01-08, a second review, at 7584186

One small bug in what the class's table shows, and no wrong allocation or panic. The code is as it was for the review above, so I looked elsewhere. Unless it says otherwise, each case starts from example/ with `--today 2027-01-07`, at 80 by 24.

### What I tried
All of it was in the built program, on a terminal.

- The screens below the apprentice's, for 300 drawn programs with ties, caps and zeros: 1,642 lists of records, and 5,561 openings of a record. A separate model agreed on which requirement is filled first, the unused and unsigned totals, the reasons for unused hours, and the employers' order, hours, dates and marks. Each record's shares added up and matched the lists, and the oldest were credited first. Source lines were right after blank rows and cells with line breaks.
- 30,000 random clicks, drags, turns of the wheel, pastes and keys. I watched standard error, since a panic in a screen doesn't end the program.
- Ctrl-Z and `fg`, signals, pipes, no color, odd options, and a folder given as `..`, by a link, or with another class inside it.
- The class at each width from 80 to 139, and the order of names with letters such as Ł, Ø and Đ.
- Size. 50,000 apprentices with 300,000 records open in 0.7 s. For one apprentice with 100,000 records at 50,000 employers, each screen opens within 0.1 s.

### Bug
**The class's table cuts a shortfall in the middle of its figure, so 150 hours shows as "1…".**

- Input: example/ as it is, on a terminal of 90 columns, or of 96. At 80 columns, rename `Safety and code` to `Safety rules and wiring code` in requirements.csv and kinds.csv.
- Right answer: a figure under "Hours short when due" has all of its digits. NOTES.md says, "At 80 columns and up, every column of hours shows its figures whole, and names are shortened instead", and README.md says that this is tested.
- What it did: at 90 columns, Carla Reyes has `Motor controls 1…` for 150. At 96, Elin Berg has `Commercial wiring 15…` for 154.31. At 80, with the longer name, both have `Safety rules and wiring code 2…` for 200, just under Dev's 36, so they look less short than he is. Their own screens have the whole figures.

### For the owner to decide
Each of these may be as intended, but can mislead the coordinator with no warning. The worst come first.

1. **Someone can "need placing" for the very work that she's placed in.** Give placements.csv the rows below. Carla is on track with `--today 2027-01-10`. The next day she needs placing, 5.36 short of Motor controls, and on 2027-02-07 she's 150 short. A placement's days through today count for nothing until they're signed, and the example's records come months apart. The class's table doesn't tell this from a real gap, so the coordinator could book the work twice.

       Carla Reyes,Delta Pump Works,Motor starters,2027-01-11,2027-02-07,150
       Carla Reyes,Volt,Inspections,2027-02-08,2027-03-14,200
       Carla Reyes,Volt,Conduit,2027-03-15,2027-04-30,250

2. **The only employer who could help may be in no list.** Require 100 hours of Wiring and then 100 of Safety. Conduit counts toward Wiring, and Lab toward both, with a cap of 100. Al, from 2026-10-01 to 2027-06-30, has 100 signed hours of Lab at School, and a past record shows Conduit at Volt. She needs placing, Wiring is "met", and Safety says only "Offered by School (cap reached)". Yet booking 100 hours of Conduit at Volt puts her on track. NOTES.md leaves out employers whose work helps by freeing other hours.
3. **The first employer listed can be one whose work she's already booked up to the cap.** Give placements.csv `Elin Berg,Northside Trade School,Classroom lab,2027-01-11,2027-01-22,75`, which with her 75 signed hours fills the cap. Northside is still first for Safety and code, with no mark. Booking 100 more hours there changes nothing that she lacks.
4. **A slip in listing other names can leave hours uncredited.** Add `Devendra Patel,2025-05-01,Volt,Inspections,36,yes` to past_records.csv. It's rightly refused if Dev's `other names` is `Devendra Patel`. It's accepted, and he stays 36 short, if the heading is `other name`, or if his cell separates that name from another by a comma or a line break.
5. **Signatures are said to add hours that can't be signed.** Add `Ben Okafor,2026-10-30,Brightline,Inspections,120,no` to records.csv, which is line 38 again, unsigned and with a shorter employer. His screen says that signatures would add 120. Change it to `yes`, and the file is refused as a repeat.
6. **Hours of `1.200` are read as 1.2**, though README.md allows only two decimals, and someone who writes that may mean 1,200. `1e2` is read as 100.

NOTES.md already settles that a late finisher is simply complete, and that's still so: 36 hours of Inspections on 2027-01-06 make Dev complete, 19 days after he was due.
