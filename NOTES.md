# Notes

## Rules that must always hold
1. No hour is credited twice.
2. Unsigned hours are never credited.
3. Hours count only toward a requirement that they qualify for, and never past a cap or past what the requirement asks.
4. Each apprentice gets the greatest total credit that's permitted, so she is never shown as short when some permitted allocation would meet every requirement.
5. Credited and unused hours add up exactly to the signed hours.
6. Each shortfall lists the employers at which signed records show that work, and no others.
7. If the files are accepted, each row of records.csv is exactly one record, of the apprentice that it names by any of her names, and no row of past_records.csv names anyone on the roster.
8. No two signed records of one apprentice on the roster with the same date, kind and hours are ever accepted, whichever of her names they give.
9. With a row limit, no apprentice's record has more hours than the limit.
10. If the files are accepted, each row of placements.csv is exactly one placement, of the apprentice that it names by any of her names. None begins before her start, no two of hers of one kind share a day, and she has no hours booked on a day of her time off.
11. A row is never lost inside another row's cells without a refusal, even if several ditto marks split it between them. README.md gives the limit, for a line with too few cells.
12. No name means two apprentices, and an apprentice's figures and standing are the same whichever of her names each row gives.
13. A placement is never credit. It changes no credited, unused or unsigned hours, nothing that's short now, nobody's being complete, and no list of employers.
14. No day is forecast both by placement and by pace, and none is forecast that's today or earlier, or after her due date.
15. Nobody is on track or complete who would lack something on her due date, with her placements as booked and her pace so far on her open days. Everyone else who has started would lack something.
16. Nobody is behind who could finish by some choice of work on her open days at her overall pace, and everyone who needs placing could.
17. The class lists each apprentice exactly once in either order, with her own progress.
18. At 80 columns and up, no figure of hours is shown in part.

## Other rules

### Credit and the forecast
- A cap limits one kind of work, under all requirements together. There's no cap under one requirement alone, or shared by several kinds.
- Records from before an apprentice's start are credited, though they don't count toward her pace.
- Unused hours are "over the cap" if lifting that cap would add to her credit, even if only by freeing other hours. Otherwise they're "not needed", or "count nowhere".
- Unsigned hours aren't "unused". They're listed apart, with the credit that signing them would add.
- A row of time off is enough for someone not started to be shown what she'll be short when due.

### The files
- A program with no requirements is refused, and so are a name that's listed twice and a due date before the start.
- A record is refused if it's dated after today, if its kind isn't in kinds.csv, or if it's in records.csv and its apprentice isn't on the roster. Work that counts for nothing is listed in kinds.csv with a blank `counts toward`.
- The program doesn't know who may sign, so any `yes` is a signature.
- Two rows with the same apprentice, date, employer, kind and hours are refused as one record entered twice, even if they aren't both signed, or either is in past_records.csv. A row there that repeats one of records.csv is reported as a repeat, and not as a row to move.
- When two rows repeat, overlap or share a name, the later line is reported. It names the earlier line, or for a shared name the earlier apprentice. A shared name is refused even if no record or placement gives it.
- A placement that overlaps several earlier rows names the one whose days come first, and of those that begin together, the one on the earliest line. The message speaks of time off if just one of those two rows has hours, even if they're of one kind.
- A row that adds up several shifts is held to the row limit like any other.
- Other columns are ignored, whatever they're called, and so are empty rows, even above the headings. Any other row needs one cell for each heading. Two columns called `other names` are refused.
- Names and headings match in any case, and without the spaces around them. Any run of spaces between two words, of any kind, counts as one space, and invisible characters such as a zero-width space are ignored. Curly and straight quotes and apostrophes are the same, and so are dashes and hyphens, and wide or joined letters and plain ones.
- Employers whose names don't match are different employers, such as "Volt" and "Volt Inc.", or "Café Volt" and "Cafe Volt".

### The screens
- The class is sorted as overdue, behind, needs placing, not started, on track and complete, and then by due date and name. Names are sorted without their accents. Its percentages round down. A standing that nobody has is left out of its counts.
- Under the class's "Hours short when due", the largest shortfall always has its figure, and its name is shortened if need be. The others follow, largest first, while they fit whole. If any are left out, the cell ends with a space and "…", which have to fit too.
- If no work could meet the program's requirements, every apprentice's screen says so, whatever her standing.
- Employers are listed by the qualifying hours that they've offered. One that has only offered work whose cap the apprentice has reached is marked, and comes last.
- An employer is shown as it was first spelled, in records.csv, then past_records.csv, then placements.csv.
- In a table, names are shortened to leave room for the figures. A paragraph of more than three lines is cut between words.
