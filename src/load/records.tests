import ../testing/drawn_rows { Entry }
import ../testing/small_files { also_called, ana_and_bo, loaded, mistake_in, nobody, shift }

test "records go to their apprentices in order of date, with one spelling for an employer" {
  rows = [
    "ana,2026-06-30,Volt,Inspection,8,yes",
    "Bo,2026-01-01,Amp,Conduit,1,yes",
    "ANA,2025-02-01,VOLT,conduit,7.25,",
  ]
  found = loaded(ana_and_bo.with_records(rows)).apprentices
  expect found.map(person => person.records.map(record => record.line)) == [[4, 2], [3]]
  expect found[0].records.all(record => record.employer == "Volt")
  expect found[0].work() == [
    Work { kind: 0, hours: 7_25, is_signed: false },
    Work { kind: 1, hours: 8_00, is_signed: true },
  ]
}

test "a record of an unknown person, an unknown kind or a later day is refused" {
  expect mistake_in(ana_and_bo.with_records([shift.replace("Ana", "Anna")]))
    == `records.csv:2: there's no apprentice called "Anna"`
  expect mistake_in(ana_and_bo.with_records([shift.replace("Conduit", "Pipe")]))
    == `records.csv:2: there's no kind of work called "Pipe"`
  expect mistake_in(ana_and_bo.with_records([shift.replace("02-01", "07-01")]))
    == "records.csv:2: the work is dated 2026-07-01, but today is 2026-06-30"
}

// The claim would also hold of a loader that refused too much.
test "a row limit refuses just the class's rows that are above it" (limit: Hours, amount: Hours) {
  chosen = each(amount, limit, min(limit + 1, 1_000_000_00))
  row = "2026-02-01,Volt,Conduit,{hours.show(chosen).replace(",", "")},{each("yes", "no")}"
  outcome =
    mistake_in(ana_and_bo.with_records(["Ana,{row}"]).with_past_records(["Zed,{row}"]), limit)
  expect if chosen > limit {
    outcome.starts_with("records.csv:2: the row has")
  } else {
    outcome == "none"
  }

  expect loaded(ana_and_bo.with_past_records(["Zed,{row}"]), limit) succeeds
}

// Repeats

test "a record that's entered twice is refused, however it's spelled" {
  again = each(shift, "ANA ,2026-02-01,volt,conduit,8.00,YES", "Ana,2026-02-01,Volt,Conduit,8,no")
  expect mistake_in(ana_and_bo.with_records([shift, again]))
    .starts_with("records.csv:3: this repeats line 2 of records.csv")
  expect mistake_in(ana_and_bo.with_records([shift]).with_past_records([again]))
    .starts_with("past_records.csv:2: this repeats line 2 of records.csv")
}

test "odd spaces inside a name hide no repeat, and make no second employer or apprentice" {
  gap = each("  ", "\u{a0}", "\t", " \u{200b}")
  first = shift.replace("Volt", "Hearth Electric")
  again = shift.replace("Volt", "Hearth{gap}Electric")
  expect mistake_in(ana_and_bo.with_records([first, again]))
    .starts_with("records.csv:3: this repeats line 2")

  found = loaded(ana_and_bo.with_records([first, again.replace("02-01", "02-02")])).apprentices
  expect found[0].records.map(record => record.employer) == ["Hearth Electric", "Hearth Electric"]

  past_rows = [shift.replace("Ana", "Zed Ito"), shift.replace("Ana", "Zed{gap}Ito")]
  expect mistake_in(ana_and_bo.with_past_records(past_rows))
    .starts_with("past_records.csv:3: this repeats line 2")

  twice = ["A B,2026-01-01,2026-12-31", "A{gap}B,2026-01-01,2026-12-31"]
  expect mistake_in(nobody.with_rows("apprentices.csv", twice)).ends_with("is listed twice")
}

test "a shift can't be entered again under another of her names" {
  (first, second) = each(("Ana", "Ana Ito"), ("Ana Ito", "Ana"), ("Ana Ito", "A. Ito"))
  once = shift.replace("Ana", first)
  again = shift.replace("Ana", second)
  for row in [again, again.replace("yes", "no"), again.replace("Volt", "Amp")] {
    expect mistake_in(also_called.with_records([once, row]))
      .starts_with("records.csv:3: this repeats line 2 of records.csv")
  }

  expect mistake_in(also_called.with_records([once]).with_past_records([again]))
    .starts_with("past_records.csv:2: this repeats line 2 of records.csv")
}

test "records that differ in apprentice, date, kind or hours are both kept" {
  (was, now) = each(("Ana", "Bo"), ("02-01", "02-02"), ("Conduit", "Sweeping"), ("8", "7"))
  found = loaded(ana_and_bo.with_records([shift, shift.replace(was, now)])).apprentices
  expect found.sum(person => person.records.size) == 2
}

test "records that differ only in employer are both kept, unless both are signed" {
  elsewhere = shift.replace("Volt", "Amp")
  (first, second) = each(("yes", "no"), ("no", "yes"), ("no", "no"))
  rows = [shift.replace("yes", first), elsewhere.replace("yes", second)]
  expect loaded(ana_and_bo.with_records(rows)).apprentices[0].records.size == 2
  expect mistake_in(ana_and_bo.with_records([shift, elsewhere]))
    == "records.csv:3: this repeats line 2 of records.csv, apart from the employer. Remove one, or if they're separate shifts, add them into one row"
}

// The claims would also hold of a loader that refused everything.
test "rows are refused only for a repeat, and otherwise load as they were written" (
  entries: [Entry; 6],
) {
  rows = entries.map(entry => entry.row())
  lines =
    List.filled_by(entries.size, at => 1 + entries[..at + 1].sum(entry => entry.row().lines().size))
  for at, entry in entries {
    if not entries[..at].any(earlier => entry.repeats(earlier)) { continue }
    mistake = mistake_in(ana_and_bo.with_records(rows))
    expect any earlier in 0..at {
      entry.repeats(entries[earlier])
        and mistake.starts_with("records.csv:{lines[at]}: this repeats line {lines[earlier]} ")
    }

    return
  }

  by_date = entries.sorted_by(entry => entry.shift.is_march)
  expected = [true, false].map(
    is_ana => by_date.filter(entry => entry.shift.is_ana == is_ana).map(entry => Work {
      kind: if entry.shift.is_conduit { 0 } else { 1 },
      hours: if entry.shift.is_long { 10_50 } else { 50 },
      is_signed: entry.is_signed,
    })
  )
  expect loaded(ana_and_bo.with_records(rows)).apprentices.map(person => person.work()) == expected
}

// Past records

test "past records may be anyone's who isn't on the roster, and are credited to nobody" {
  rows = [shift.replace("Ana", "Anna"), shift.replace("Ana", "Zed")]
  found = loaded(ana_and_bo.with_past_records(rows)).apprentices
  expect found.all(person => person.records.is_empty())
}

test "a past record of anyone on the roster is refused, however the name is typed" {
  name = each("Ana", " BO ", "A\u{200b}na", "\u{ff22}o")
  rows = [shift.replace("Ana", "Zed"), shift.replace("Ana", name)]
  expect mistake_in(ana_and_bo.with_past_records(rows))
    .starts_with("past_records.csv:3: \"{name.trim()}\" is in apprentices.csv.")
}

test "a past record under one of her other names is refused" {
  expect mistake_in(also_called.with_past_records([shift.replace("Ana", "a. ito")]))
    .starts_with(`past_records.csv:2: "a. ito" is in apprentices.csv.`)
}
