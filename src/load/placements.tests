import ../testing/drawn_rows { Stint }
import ../testing/small_files { also_called, ana_and_bo, booking, loaded, mistake_in, shift }

test "placements go to their apprentices by first day and then by line, and aren't records" {
  rows = [
    "ana,Amp,Conduit,2026-12-01,2027-03-01,7.25",
    "Bo,AMP,Sweeping,2026-01-01,2026-01-01,0",
    " ANA ,VOLT,inspection,2026-02-01,2026-03-31,1000000",
    booking,
  ]
  found = loaded(ana_and_bo.with_records([shift]).with_placements(rows), 8_00).apprentices
  expect found.map(person => person.records.size) == [1, 0]
  expect found.map(
    person => person.placements.map(
      it => "{it.line} {it.employer} {it.kind} {it.from} {it.to} {it.hours}"
    )
  )
    == [
      [
        "4 Volt 1 2026-02-01 2026-03-31 100000000",
        "5 Volt 0 2026-02-01 2026-02-28 10000",
        "2 Amp 0 2026-12-01 2027-03-01 725",
      ],
      ["3 Amp 2 2026-01-01 2026-01-01 0"],
    ]
}

test "a placement with a mistake is refused" {
  (was, now, message) = each(
    ("Ana", "Anna", `there's no apprentice called "Anna"`),
    ("Conduit", "Pipe", `there's no kind of work called "Pipe"`),
    ("02-28", "01-31", "the placement ends before it begins"),
    (
      "2026-02-01",
      "2025-12-31",
      "the placement begins on 2025-12-31, before the start on 2026-01-01",
    ),
    ("Volt", "", `"employer" is blank`),
    ("02-28", "02-29", `"to" should be a date such as 2026-03-31, but is "2026-02-29"`),
    ("100", "", `"hours" should be hours from 0 to 1000000, with up to two decimals, but is ""`),
  )
  expect mistake_in(ana_and_bo.with_placements([booking.replace(was, now)]))
    == "placements.csv:2: {message}"
}

test "a placement doesn't change how an employer is spelled, in either file of records" {
  bookings = [booking.replace("Volt", "VOLT"), "Bo,AMP,Conduit,2026-02-01,2026-02-01,8"]
  found = loaded(
    ana_and_bo.with_records([shift])
      .with_past_records(["Zed,2025-02-01,Amp,Conduit,8,yes"])
      .with_placements(bookings)
  )
  expect found.apprentices[0].records[0].employer == "Volt" and found.past[0].employer == "Amp"
  expect found.apprentices.map(person => person.placements[0].employer) == ["Volt", "Amp"]
}

// Shared days

// The claims would also hold of a loader that refused everything.
test "placements are refused only for a shared day, at the first line that has one" (
  stints: [Stint; 6],
) {
  rows = stints.map(stint => stint.row())
  for at, stint in stints {
    overlapped = List.filled_by(at, it => it).filter(it => stint.overlaps(stints[it]))
    named = overlapped.min_by(it => stints[it].first) else continue
    mistake = mistake_in(ana_and_bo.with_placements(rows))
    expect mistake.starts_with("placements.csv:{at + 2}: this shares a day with line {named + 2},")
    expect mistake.contains("time off") == (stint.is_time_off != stints[named].is_time_off)
    return
  }

  expect loaded(ana_and_bo.with_placements(rows)).apprentices.sum(person => person.placements.size)
    == stints.size
}

test "of the rows that one overlaps, it names the first to begin, and then the first in the file" {
  starts = [each(10, 11), each(10, 11), each(10, 11)]
  (earlier, later) = each((8, 0), (0, 8))
  rows = List.filled_by(3, at => {
    "Ana,Volt,{["Sweeping", "Conduit", "Inspection"][at]},2026-03-{starts[at]},2026-03-{20 - at},{earlier}"
  })

  last = "Ana,Amp,Conduit,2026-03-15,2026-03-15,{later}"
  expect mistake_in(ana_and_bo.with_placements(rows).with_placements([last])).starts_with(
    "placements.csv:5: this shares a day with line {2 + (starts.find(10) else 0)}, and one"
  )
}

test "a placement under another of her names can't overlap one of hers, or precede her start" {
  renamed = booking.replace("Ana", "A. Ito")
  expect mistake_in(also_called.with_placements([booking, renamed]))
    .starts_with("placements.csv:3: this shares a day with line 2,")

  early = renamed.replace("2026-02-01", "2025-12-31")
  expect mistake_in(also_called.with_placements([early]))
    .starts_with("placements.csv:2: the placement begins on 2025-12-31,")
}
