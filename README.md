# Apprentice Hours Explorer

A full-screen terminal program for a trade school coordinator. It reads a class's work records, credits each signed hour where it helps most, counts the placements that she has booked, and shows who will finish on time and what the others lack. She can go down from class to apprentice to requirement to record, and each shortfall lists the employers that have offered that work. It never changes her files.

## Running it

    stet build
    tmp/main example --today 2027-01-07

Leave out `--today` to use the computer's date. The terminal should be at least 80 by 24.

Add `--row-limit HOURS` to catch a slip such as 800 for 8.00. A row of records.csv with more hours than that is refused, signed or not. HOURS is written like the hours in the files, and doesn't apply to past_records.csv or placements.csv.

| Key | What it does |
|-|-|
| Up, Down, Page Up, Page Down, Home, End | Moves the selection |
| Enter or Right | Opens the selected row |
| Esc, Left or Backspace | Goes back |
| s | Sorts the class by name or by urgency |
| e, r or Tab | Moves between a shortfall's employers and its records |
| q | Quits |

Someone is **complete** if every requirement is met, and otherwise **overdue** after her due date and **not started** before her start. In between, the forecast decides:

- She's **on track** if her signed hours, her planned hours and her pace on her open days would meet every requirement by the due date. Her pace is her signed hours per day so far, in each kind of work.
- She **needs placing** if they wouldn't, but other work on her open days could. She has as many hours for it as her *overall pace* gives: her signed hours of every kind since her start, even unused ones, per day. Her placements stay as booked, and caps still apply.
- Otherwise she's **behind**.

A placement's hours are spread evenly over its calendar days. Those after today and through her due date are its *planned hours*, rounded down to a hundredth. Her *open days* are the days after today, from her start through her due date, that none of her placements covers. Planned hours are never credit.

**List all the work on a day that a placement covers.** Her pace adds nothing on that day, in any kind of work, so a placement can make the forecast worse. If she'll do two kinds at once, give each its own row. A row with 0 hours is time off. Past time off still counts in the days that her pace is measured over, so her pace is lower after a leave.

Her screen says what she still needs after her signed and planned hours, how many open days she has, and what her overall pace gives in them. Its "Planned hours" row opens her placements. Someone not started has no pace, so what she'll be short when due is shown only if she has a placement.

## The files

The folder holds CSV files in UTF-8, with commas and a row of headings. example/ has one of each but placements.csv.

| File | Columns |
|-|-|
| requirements.csv | `requirement` (with no `;` in it), `hours`. If two compete for the same hours, the earlier one is filled first. |
| kinds.csv | `kind` of work, `counts toward` (requirements, separated by `;`), `cap` (the most hours of it that can be credited in all, or blank) |
| apprentices.csv | `apprentice`, `start`, `due`, and optionally `other names` (separated by `;`, or blank) |
| records.csv | `apprentice`, `date`, `employer`, `kind`, `hours`, `signed` (`yes`, `no`, or blank for no) |
| past_records.csv | Optional. Earlier classes' records, with the same columns. They're only used to find employers. A row that names someone on the roster, by any of her names, is refused: move it to records.csv if it's the same person, and otherwise change the name. |
| placements.csv | Optional. `apprentice`, `employer`, `kind`, `from`, `to` (both days included), `hours` (for the whole row). It can't end before it begins, or begin before her start. Two rows of one apprentice and kind can't share a day, whatever their employers. Nor can her time off and a row of hers with hours, whatever their kinds, and even if the day is past: move the work, or split it around the time off. Rows of different kinds may overlap if both have hours, or if neither has. |

Dates look like 2026-03-31. Hours have no exponent and at most two digits after the point, even zeros, so `1e2` and `1.200` are refused. One cell can hold up to 1000000. A mistake in a row is reported with its file and line, and nothing is shown until it's corrected. A file that isn't UTF-8 is refused at the line with its first bad byte, and has to be saved as CSV UTF-8.

Wherever names are matched, `i`, `I`, `ı` and `İ` are one letter, so "Yilmaz", "Yılmaz" and "YILMAZ" are the same name. Other accents tell names apart, and names are shown as they were spelled.

Don't type `"` for "same as above". In CSV it opens a cell that runs on to the next `"`, and takes in the rows between. So in any file, a cell is refused if it has both a line break and enough commas for a row, which is at least one fewer than the file has columns. Several ditto marks on a line can split those commas between cells. So a row is refused too if two `"` that each stand alone have joined lines that each have enough commas for a row. Other cells may have line breaks.

Two signed rows of records.csv with the same apprentice, date, kind and hours are refused, whatever their employers. If they're separate shifts, add them into one row.

### Other names

If employers write "Devendra Patel" for Dev Patel, or someone's name changes, list it under `other names`, as in `Devendra Patel; D. Patel`. A row of records.csv or placements.csv that gives one of her other names is hers, and is checked for repeats and overlaps with all of her rows. Names match in any case and spacing, and nothing is guessed from part of one. Empty parts, repeats and her own name are ignored. A name that two apprentices would share is refused.

She's still shown and sorted by the name in `apprentice`. If a record's row gave another, its screen has a line "Logged as", with that name as apprentices.csv spells it, to help find the paper sheet.

### Limits

- A repeat with another date, kind or number of hours isn't noticed.
- A slip that's within the row limit isn't noticed. Without `--row-limit`, a row may have as many hours as a cell can hold.
- Joined lines are found by counting commas. A line that has too few cells can still be lost between two `"`, and a real note of several lines is refused if it has enough commas for a row.
- A file that's linked from outside the folder is refused. Copy it into the folder.

## What's proved

**Reading the files** (`read_all` in src/load.stet, in the terms of src/reading.stet). Here, any of an apprentice's names counts as her. If the files are accepted:

- Each row of records.csv becomes exactly one record, of the apprentice that it names, with its own date, employer, kind, hours and signature. The record says which of her names the row gave. She has no other records, and hers are in order of date.
- No row of past_records.csv names anyone on the roster, so every row of either file of records that names her is one of her records.
- Each row of placements.csv becomes exactly one placement, of the apprentice that it names, with its own employer, kind, dates and hours. She has no other placements, and hers are in order of first day and then of line. None begins before her start, and no two of one kind share a day. None that has hours shares a day with her time off.
- Each row of the other files becomes one requirement, kind, apprentice or past record, with the hours, cap, headings and dates that it gives. No two requirements or kinds have the same name.
- An apprentice goes by her own name and those in her `other names`, as they're spelled there, and by no others. No name means two apprentices.
- No two rows have the same apprentice, date, employer, kind and hours, in one file of records or across both.
- No two signed rows of records.csv have the same apprentice, date, kind and hours, whatever their employers.
- With a row limit, no apprentice's record has more hours than the limit.

**The allocation** (`allocate` in src/allocation.stet, in the terms of src/rules.stet).

- It always ends, and never panics.
- No hour of a record is credited twice, and unsigned hours are never credited.
- Hours count only where they qualify, and never past a cap or past what a requirement asks.
- No permitted allocation credits more in total.
- Credited and unused hours add up exactly to the signed hours, for each record and in total.

**Who will finish on time** (`assess` in src/progress.stet, with src/schedule.stet and src/placing.stet, in the terms of src/pace.stet).

- Assessing an apprentice always ends, and never panics.
- She's complete, with no requirement short, exactly when some permitted allocation meets every requirement.
- Otherwise she's overdue after her due date, and not started before her start.
- In between, she's on track exactly when her signed hours, her planned hours and her pace on her open days would meet every requirement. What her pace adds is rounded down to a hundredth in each kind of work, so someone exactly on pace can miss by a few hundredths.
- If they wouldn't, she needs placing exactly when some choice of work, within the hours that her overall pace gives in her open days, would meet every requirement. Otherwise she's behind.
- A placement is never credit. What's credited, unused and short now, and whether she's complete, come from her records alone.
- Planned hours and open days are what counting the days one by one gives. Neither has a day that's today or earlier, or after her due date, and no open day is in a placement.
- What she'll be short when due is what's missing once her signed hours, planned hours and pace are allocated for the greatest total. It's nothing if she's on track or complete. Anyone else is short of something, unless she hasn't started and her placements cover it. Once she's overdue, it's what she's short now.
- What she still needs is what's missing once her signed and planned hours are allocated for the greatest total. Her open days give the hours of her overall pace, rounded down.
- What signatures would add is exactly the rise in her greatest total if every record were signed.
- The three figures for "signed hours = credited + unused" add up.
- Her figures and her standing are the same whichever of her names each row gives. This is proved once her records and placements are loaded. It's only tested that they load the same, in the same order, under any name, and that she'll be short of the same requirements when due.

**The class** (`Class` and `Class.new` in src/class.stet, with src/folder.stet, src/app.stet and `main`).

- The class that `main` opens is made of all that was loaded, and each apprentice has her own progress.
- It finds that no work could ever meet the requirements exactly when that's so.
- Both orders, by name and by urgency, are sorted and have each apprentice exactly once. Switching between them keeps the same one selected.
- The employers that are found for a requirement are exactly those with signed hours of qualifying work in any record, of this class or an earlier one. Placements add none.

### Where the proofs stop

- How a date or an amount is read, which spellings are the same name, which of two names comes first and which standing is more urgent are only tested. The proofs take them from the code.
- A row isn't always a line. It's only tested that lines which ditto marks have joined into one row are refused.
- The proofs cover the rows that were read. A file that's cut short may be accepted, and an optional file that isn't found is taken to have no rows.
- It's only tested that good files are accepted, and that reading them and building the class never crash.
- The proofs stop at the figures. Nothing is proved about what the screens draw.
- The proofs rely on the claims of Stet's libraries, such as its CSV reader, and on memory not running out.

## What's checked at run time

The allocation and the forecast need each record and placement to be of one of the program's kinds, and an apprentice's hours, with her placements' and the most that a forecast could add, to be under about 720 trillion. That's checked on every call, and the program would stop if it weren't so.

## What's only tested

- Which of two competing requirements is filled first, and that the oldest records are credited first. The allocation is compared with a search of every allocation, and with the library's maximum flow.
- That no single requirement is shorter in the forecast than it is now. The forecast is also compared with a model that tries every choice of work.
- Reading the options, opening the right files, finding today's date, refusing work that's dated after it, and the wording and line numbers of mistakes and records.
- That "Logged as" has the first spelling of a repeated name.
- Which line is named when placements overlap, and that placements don't change how an employer is spelled.
- Refusing a file that isn't UTF-8, or a requirement with `;` in its name.
- The reasons for unused hours, which are compared with an allocation that has the cap lifted.
- The employers' order, hours, kinds, dates and marks for a cap that's reached.
- The screens and keys, and that no figure of hours is shown in part at 80 by 24 and up. test/large_class.py opens 200,000 records, and as many placements, rows of time off and other names, in the built program, which takes a few seconds.
