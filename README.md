# Apprentice Hours Explorer

A full-screen terminal program for a trade school coordinator. It reads a class's work records, credits each signed hour where it helps most, and shows who will finish on time and what the others lack. She can go down from class to apprentice to requirement to record, and each shortfall lists the employers that have offered that work. It never changes her files.

## Running it

    stet build
    tmp/main example --today 2027-01-07

Leave out `--today` to use the computer's date. The terminal should be at least 80 by 24.

| Key | What it does |
|-|-|
| Up, Down, Page Up, Page Down, Home, End | Moves the selection |
| Enter or Right | Opens the selected row |
| Esc, Left or Backspace | Goes back |
| s | Sorts the class by name or by urgency |
| e, r or Tab | Moves between a shortfall's employers and its records |
| q | Quits |

Someone is **complete** if every requirement is met, and otherwise **overdue** after her due date and **not started** before her start. In between, she's **on track** if the same mix of signed work, at the same pace, would meet every requirement by the due date, and **behind** if it wouldn't.

## The files

The folder holds CSV files in UTF-8, with commas and a row of headings. example/ has one of each.

| File | Columns |
|-|-|
| requirements.csv | `requirement`, `hours`. If two compete for the same hours, the earlier one is filled first. |
| kinds.csv | `kind` of work, `counts toward` (requirements, separated by `;`), `cap` (the most hours of it that can be credited in all, or blank) |
| apprentices.csv | `apprentice`, `start`, `due` |
| records.csv | `apprentice`, `date`, `employer`, `kind`, `hours`, `signed` (`yes`, `no`, or blank for no) |
| past_records.csv | Optional. Earlier classes' records, with the same columns. They're only used to find employers. |

Dates look like 2026-03-31. Hours have up to two decimals, and one cell can hold up to 1000000. A mistake is reported with its file and line, and nothing is shown until it's corrected.

## What's proved

These hold for any program and any records, whenever the allocation gives an answer. The claims are on `allocate` in src/allocation.stet, in the terms of src/rules.stet, and on `assess` and `find` in src/progress.stet and src/leads.stet.

- No hour of a record is credited twice, and unsigned hours are never credited.
- Hours count only where they qualify, and never past a cap or past what a requirement asks.
- No permitted allocation credits more in total.
- An apprentice's standing is complete, with no requirement short, exactly when some permitted allocation meets every requirement.
- Credited and unused hours add up exactly to the signed hours, for each record and in total.
- The employers that are found for a requirement are exactly those with signed hours of qualifying work in the records that are searched.

## What's only tested

- That the allocation always ends without a panic, and which of two competing requirements is filled first. It's compared with a search of every allocation, and with the library's maximum flow.
- Reading the files, including refusing a record that's entered twice, and passing the right records to the proved code.
- The forecast's pace, the reasons for unused hours, and each employer's hours, kinds and dates.
- The screens and keys. test/large_class.py opens 200,000 records in the built program, which takes about a second.
