# Apprentice Hours Explorer

This is a full-screen terminal program for a trade school coordinator. It shows her which apprentices will finish on time, what the others lack, and which employers have offered that work.

It reads a program's requirements and a class's work records from CSV files, which it never changes. One kind of work may count toward several requirements, and some kinds are capped, so it credits each signed hour where it helps most. The crediting and the forecast are [proved](#whats-proved), and the screens are [only tested](#whats-only-tested). Read the [limits](#limits) before you rely on a forecast.

## A first look

Build the program and open the class in example/, on a terminal of at least 80 by 24.

    stet build
    tmp/main example --today 2027-01-07

The class is listed with the most urgent first. Press Down twice to select Carla. (The screens here leave out some blank lines, and the later ones leave out the line of keys.)

    Class                                                      Today is 2027-01-07
    ──────────────────────────────────────────────────────────────────────────────
    7 apprentices · 1 overdue · 1 behind · 1 needs placing · 1 not started
    2 on track · 1 complete

    Apprentice      Standing      Due        Done Hours short when due
    Dev Patel       Overdue       2026-12-18  98% Safety and code 36
    Elin Berg       Behind        2027-06-30  53% Safety and code 200 …
    Carla Reyes     Needs placing 2027-06-30  73% Safety and code 200 …
    Grace Liu       Not started   2028-07-28   0%
    Ben Okafor      On track      2027-06-30  76%
    Femi Adeyemi    On track      2027-12-17  40%
    Ana Ito         Complete      2027-03-31 100%

    At this pace, Carla Reyes will be short of these hours: Safety and code 200,
    Motor controls 150.
    ──────────────────────────────────────────────────────────────────────────────
    enter open  s sort by name  q quit

Carla "needs placing". She works enough hours to finish, but not at the right kinds of work. Press Enter to see her requirements, and then Down twice to select Motor controls.

    Class › Carla Reyes                                        Today is 2027-01-07
    ──────────────────────────────────────────────────────────────────────────────
    Needs placing · from 2026-01-05 to 2027-06-30
    1,816 signed hours = 1,470 credited + 346 unused
    Still needs 530 hours, after signed and planned hours.
    174 open days give 858.65 hours at the overall pace so far.

    Requirement                           Hours Required Short now Short when due
    Residential wiring    ███████████       600      600       met
    Commercial wiring     ███████░░░░       420      600       180
    Motor controls        █████░░░░░░       150      300       150            150
    Troubleshooting       ███████████       300      300       met
    Safety and code       ░░░░░░░░░░░         0      200       200            200
    Unused hours                            346
    Unsigned hours
    Planned hours

    Offered by Cascade Controls, Delta Pump Works, Northside Trade School (cap
    reached)

She's short of Commercial wiring now, but at her pace she'll make that up by her due date. She won't make up Motor controls. Press Enter to see her records of that work, and below them the employers that have offered it.

    Class › Carla Reyes › Motor controls                       Today is 2027-01-07
    ──────────────────────────────────────────────────────────────────────────────
    150 of 300 hours · 150 short · at this pace, 150 short when due
    Work that qualifies: Motor starters, Classroom lab (cap of 150 reached)

    Date       Employer       Work              Hours     Here Elsewhere   Unused
    2026-04-10 Northside Tra… Classroom lab       120      120
    2026-09-18 Northside Tra… Classroom lab        60       30                 30

    Offered by              Work                                 Hours Latest
    Cascade Controls        Motor starters                       965.5 2026-12-18
    Delta Pump Works        Motor starters                         620 2025-03-14
    Northside Trade School  Classroom lab (cap reached)            725 2026-09-18

More Classroom lab wouldn't help, since she has reached its cap, but Motor starters would. Press Down and then Enter to see where the hours of her second record went.

    Class › Carla Reyes › Motor controls › Record              Today is 2027-01-07
    ──────────────────────────────────────────────────────────────────────────────
    Date           2026-09-18
    Employer       Northside Trade School
    Work           Classroom lab
    Qualifies for  Motor controls, Safety and code
    Cap            150 hours of this work in all
    Hours          60
    Signed         yes
    Source         records.csv, line 32

               30  credited to Motor controls
               30  unused: the cap on this work is reached

Esc goes back, and q quits.

### Booking a placement

A placement is work that's booked for an apprentice, from one day through another. These commands make a copy of the example, and book Carla for what she lacks.

    cp -r example tmp/class
    cat > tmp/class/placements.csv <<END
    apprentice,employer,kind,from,to,hours
    Carla Reyes,Delta Pump Works,Motor starters,2027-01-11,2027-02-07,150
    Carla Reyes,Volt,Inspections,2027-02-08,2027-03-14,200
    Carla Reyes,Volt,Conduit,2027-03-15,2027-04-30,250
    END
    tmp/main tmp/class --today 2027-01-07

Carla is now on track. She's still 73% done, because planned hours are never credit. Select her and press Enter, and then End and Enter to open her "Planned hours".

    Class › Carla Reyes › Planned hours                        Today is 2027-01-07
    ──────────────────────────────────────────────────────────────────────────────
    600 hours are planned after today and through 2027-06-30.

    Employer            Work                From       To           Hours Planned
    Delta Pump Works    Motor starters      2027-01-11 2027-02-07     150     150
    Volt                Inspections         2027-02-08 2027-03-14     200     200
    Volt                Conduit             2027-03-15 2027-04-30     250     250

    placements.csv, line 2: Delta Pump Works, Motor starters

### Listing another name

Dev Patel is 36 hours short, and Volt has signed for 40 under the name Devendra Patel. The program would refuse that row, since nobody in the class has that name. These commands give the copy's apprentices.csv a column of other names, and add the record.

    sed 's/$/,/; 1s/$/other names/; /^Dev/s/$/Devendra Patel; D. Patel/' \
      example/apprentices.csv > tmp/class/apprentices.csv
    echo 'Devendra Patel,2026-12-11,Volt,Inspections,40,yes' >> tmp/class/records.csv
    tmp/main tmp/class --today 2027-01-07

Dev is now complete. Open him, then Safety and code, and then the record of 2026-12-11.

    Class › Dev Patel › Safety and code › Record               Today is 2027-01-07
    ──────────────────────────────────────────────────────────────────────────────
    Date           2026-12-11
    Employer       Volt
    Work           Inspections
    Qualifies for  Troubleshooting, Safety and code
    Hours          40
    Signed         yes
    Source         records.csv, line 53
    Logged as      Devendra Patel

               36  credited to Safety and code
                4  unused: all that this work qualifies for is met

## Running it on your class

    tmp/main FOLDER [--today DATE] [--row-limit HOURS]

Leave out `--today` to use the computer's date.

Add `--row-limit HOURS` to catch a slip such as 800 for 8.00. A row of records.csv with more hours than that is refused, signed or not. HOURS is written like the hours in the files, and doesn't apply to past_records.csv or placements.csv.

| Key | What it does |
|-|-|
| Up, Down, Page Up, Page Down, Home, End | Moves the selection |
| Enter or Right | Opens the selected row |
| Esc, Left or Backspace | Goes back |
| s | Sorts the class by name or by urgency |
| e, r or Tab | Moves between a shortfall's employers and its records |
| q | Quits |

### The files

The folder holds CSV files in UTF-8, with commas and a row of headings. example/ has one of each but placements.csv.

| File | Columns |
|-|-|
| requirements.csv | `requirement` (with no `;` in it), `hours`. If two compete for the same hours, the earlier one is filled first. |
| kinds.csv | `kind` of work, `counts toward` (requirements, separated by `;`), `cap` (the most hours of it that can be credited in all, or blank) |
| apprentices.csv | `apprentice`, `start`, `due`, and optionally `other names` (separated by `;`, or blank) |
| records.csv | `apprentice`, `date`, `employer`, `kind`, `hours`, `signed` (`yes`, `no`, or blank for no) |
| past_records.csv | Optional. Earlier classes' records, with the same columns. They're only used to find employers. A row that names someone on the roster, by any of her names, is refused: move it to records.csv if it's the same person, and otherwise change the name. |
| placements.csv | Optional. `apprentice`, `employer`, `kind`, `from`, `to` (both days included), `hours` (for the whole row). It can't end before it begins, or begin before her start. Two rows of one apprentice and kind can't share a day, whatever their employers. Nor can her time off and a row of hers with hours, whatever their kinds, and even if the day is past: move the work, or split it around the time off. Rows of different kinds may overlap if both have hours, or if neither has. |

Dates look like 2026-03-31. Hours have no exponent and at most two digits after the point, even zeros, so `1e2` and `1.200` are refused. One cell can hold up to 1000000. A mistake in a row is reported with its file and line, and nothing is shown until it's corrected. A file that isn't UTF-8 is refused at the line with its first bad byte, and has to be saved as CSV UTF-8.

Wherever names are matched, `i`, `I`, `ı` and `İ` are one letter, so "Yilmaz", "Yılmaz" and "YILMAZ" are the same name. Other accents tell names apart, and names are shown as they were spelled.

Don't type `"` for "same as above". In CSV it opens a cell that runs on to the next `"`, and takes in the rows between. So in any file, a cell is refused if it has both a line break and enough commas for a row, which is at least one fewer than the file has columns. Several ditto marks on a line can split those commas between cells. So a row is refused too if two `"` that each stand alone have joined lines that each have enough commas for a row. Other cells may have line breaks.

Two signed rows of records.csv with the same apprentice, date, kind and hours are refused, whatever their employers. If they're separate shifts, add them into one row.

### Other names

If employers write "Devendra Patel" for Dev Patel, or someone's name changes, list it under `other names`, as in `Devendra Patel; D. Patel`. A row of records.csv or placements.csv that gives one of her other names is hers, and is checked for repeats and overlaps with all of her rows. Names match in any case and spacing, and nothing is guessed from part of one. Empty parts, repeats and her own name are ignored. A name that two apprentices would share is refused.

She's still shown and sorted by the name in `apprentice`. If a record's row gave another, its screen has a line "Logged as" after "Source", with that name as apprentices.csv first spells it, to help find the paper sheet.

## How the forecast works

An apprentice's *pace* is her signed hours per calendar day, from her start through today, in each kind of work. Her *overall pace* is the same for all kinds together. Both count unused hours too.

A placement's hours are spread evenly over its calendar days. Those after today and through her due date are its *planned hours*, rounded down to a hundredth. Her *open days* are the days after today, from her start through her due date, that none of her placements covers. Planned hours are never credit, and only signed records, of this class or an earlier one, show that an employer has offered some work.

Someone is **complete** if every requirement is met, and otherwise **overdue** after her due date and **not started** before her start. In between, the forecast decides:

- She's **on track** if her signed hours, her planned hours and her pace on her open days would meet every requirement by the due date.
- She **needs placing** if they wouldn't, but other work on her open days could, at her overall pace. Her placements stay as booked, and caps still apply.
- Otherwise she's **behind**.

**List all the work on a day that a placement covers.** Her pace adds nothing on that day, in any kind of work, so a placement can make the forecast worse. If she'll do two kinds at once, give each its own row. A row with 0 hours is time off. Past time off still counts in the days that her pace is measured over, so her pace is lower after a leave.

Her screen says what she still needs after her signed and planned hours, how many open days she has, and what her overall pace gives in them. Its last row, "Planned hours", opens her placements. Someone not started has no pace, so what she'll be short when due is shown only if she has a placement.

## Limits

- **A placement's days through today count for nothing until they're signed.** So someone can need placing for the very work that she's in. With the placements above, Carla is on track on 2027-01-10, and needs placing the next day, when the first one begins. Look at her "Planned hours" before you book that work again.
- Someone exactly on pace can miss by a few hundredths of an hour, because what her pace adds is rounded down in each kind of work.
- Someone who has stopped work can stay on track, because her pace is an average over all of her days so far.
- Someone who finishes after her due date is simply complete. Nothing says that she was late.
- An employer whose work would help only by freeing other hours isn't listed. Say that her Lab hours count toward Wiring, but could count toward Safety. More Conduit would free them, yet Safety doesn't list the employers that offer Conduit.
- "Cap reached" goes by signed hours. An employer whose work she's already booked for, up to the cap, isn't marked.
- A misspelled optional file or heading is taken as absent, with no warning. A file called placement.csv books nothing, and a column called `other name` gives nobody another name.
- Only `;` separates other names. Two that have a comma or a line break between them are read as one name.
- A file that's cut short may be accepted, without the rows that it has lost.
- A placement's hours have no row limit, so 800 typed for 8.00 goes into the forecast.
- In records.csv, a slip that's within the row limit isn't noticed. Without `--row-limit`, a row may have as many hours as a cell can hold.
- A repeat with another date, kind or number of hours isn't noticed.
- An unsigned repeat under another employer counts in what signatures would add, though it would be refused once it was signed.
- Joined lines are found by counting commas. A line that has too few cells can still be lost between two `"`, and a real note of several lines is refused if it has enough commas for a row.
- A file that's linked from outside the folder is refused. Copy it into the folder.

## What's proved

Stet's prover has checked that the statements in this section hold for every input. `stet prove --thorough` checks them again, and `stet test --thorough --scripts` runs the tests.

### Reading the files

The claims are on `read_all` in src/load.stet, in the terms of src/reading.stet. Here, any of an apprentice's names counts as her. If the files are accepted:

- Each row of records.csv becomes exactly one record, of the apprentice that it names, with its own date, employer, kind, hours and signature. The record says which of her names the row gave. She has no other records, and hers are in order of date.
- No row of past_records.csv names anyone on the roster, so every row of either file of records that names her is one of her records.
- Each row of placements.csv becomes exactly one placement, of the apprentice that it names, with its own employer, kind, dates and hours. She has no other placements, and hers are in order of first day and then of line. None begins before her start, and no two of one kind share a day. None that has hours shares a day with her time off.
- Each row of the other files becomes one requirement, kind, apprentice or past record, with the hours, cap, headings and dates that it gives. No two requirements or kinds have the same name.
- An apprentice goes by her own name and those in her `other names`, as they're spelled there, and by no others. No name means two apprentices.
- No two rows have the same apprentice, date, employer, kind and hours, in one file of records or across both.
- No two signed rows of records.csv have the same apprentice, date, kind and hours, whatever their employers.
- With a row limit, no apprentice's record has more hours than the limit.

### The allocation

The claims are on `allocate` in src/allocation.stet, in the terms of src/rules.stet.

- Allocating always ends, and never panics.
- No hour of a record is credited twice, and unsigned hours are never credited.
- Hours count only where they qualify, and never past a cap or past what a requirement asks.
- No permitted allocation credits more in total.
- Credited and unused hours add up exactly to the signed hours, for each record and in total.

### Who will finish on time

The claims are on `assess` in src/progress.stet and the code that it calls, in the terms of src/pace.stet.

- Assessing an apprentice always ends, and never panics.
- She's complete, with no requirement short, exactly when some permitted allocation meets every requirement.
- Otherwise she's overdue after her due date, and not started before her start.
- In between, she's on track exactly when her signed hours, her planned hours and her pace on her open days would meet every requirement. What her pace adds is rounded down to a hundredth in each kind of work, so someone exactly on pace can miss by a few hundredths.
- If they wouldn't, she needs placing exactly when some choice of work, within the hours that her overall pace gives in her open days, would meet every requirement. Otherwise she's behind.
- A placement is never credit. What's credited, unused and short now, and whether she's complete, come from her records alone.
- Planned hours and open days are what counting the days one by one gives. Neither has a day that's today or earlier, or after her due date, and no open day is in a placement.
- What she'll be short when due is what's missing once her signed hours, planned hours and pace are allocated for the greatest total. It's nothing if she's on track or complete. Anyone else is short of something, unless she hasn't started and her placements cover it. Once she's overdue, it's what she's short now.
- What she still needs is what's missing once her signed and planned hours are allocated for the greatest total. Her open days give the hours of her overall pace, rounded down.
- What signatures would add is exactly the rise in her greatest total if every record were signed.
- The three figures for "signed hours = credited + unused" add up.
- Her figures and her standing are the same whichever of her names each row gives. This is proved once her records and placements are loaded. It's only tested that they load the same, in the same order, under any name, and that she'll be short of the same requirements when due.

### The class

The claims are in src/class.stet, src/folder.stet, src/app.stet and src/main.stet.

- The class that `main` opens is made of all that was loaded, and each apprentice has her own progress.
- It finds that no work could ever meet the requirements exactly when that's so.
- Both orders, by name and by urgency, are sorted and have each apprentice exactly once. Switching between them keeps the same one selected.
- The employers that are found for a requirement are exactly those with signed hours of qualifying work in any record, of this class or an earlier one. Placements add none.

### Where the proofs stop

- How a date or an amount is read, which spellings are the same name, which of two names comes first and which standing is more urgent are only tested. The proofs take them from the code.
- A row isn't always a line. It's only tested that lines which ditto marks have joined into one row are refused.
- The proofs cover the rows that were read. A file that's cut short may be accepted, and an optional file that isn't found is taken to have no rows.
- It's only tested that good files are accepted, and that reading them and building the class never crash.
- The proofs stop at the figures. Nothing is proved about what the screens draw.
- The proofs rely on the claims of Stet's libraries, such as its CSV reader, and on memory not running out.

## What's checked at run time

The allocation and the forecast need each record and placement to be of one of the program's kinds, and an apprentice's hours, with her placements' and the most that a forecast could add, to be under about 720 trillion. That's checked on every call, and the program would stop if it weren't so.

## What's only tested

These are checked on examples and on generated inputs, and aren't proved.

- The earlier of two competing requirements is filled first, and the oldest records are credited first. The allocation is compared with a search of every allocation, and with the library's maximum flow.
- No single requirement is shorter in the forecast than it is now. The forecast is also compared with a model that tries every choice of work.
- The program reads its options, opens the right files, finds today's date, and refuses work that's dated after it.
- Mistakes are rightly worded, and they and the records have the right line numbers. When placements overlap, the right line is named.
- "Logged as" has the first spelling of a repeated name, and placements don't change how an employer is spelled.
- A file that isn't UTF-8 is refused, and so is a requirement with `;` in its name.
- The reasons for unused hours are true. They're compared with an allocation that has the cap lifted.
- The employers have the right order, hours, kinds, dates and marks for a cap that's reached.
- The screens and keys work, and no figure of hours is shown in part at 80 by 24 and up.
- A large class opens. test/large_class.py gives the built program 200,000 records, and as many placements, rows of time off and other names, which takes a few seconds.
