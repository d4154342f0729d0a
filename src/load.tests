import ./testing/class_files { Files }

const usual_requirements: [Str] = ["Wiring,10", "Safety,2.5"]
const usual_kinds: [Str] = ["Conduit,Wiring,", "Inspection,safety; WIRING;Safety;,8", "Sweeping,,0"]

// Each of these has more of its files filled in than the last.
const no_kinds = Files(usual_requirements, [])
const nobody = Files(usual_requirements, usual_kinds)

const ana_and_bo =
  nobody.with_rows("apprentices.csv", ["Ana,2026-01-01,2026-12-31", "Bo,2026-01-01,2026-01-01"])

const also_called = called("Ana Ito; A. Ito", "Bob")

const shift = "Ana,2026-02-01,Volt,Conduit,8,yes"
const booking = "Ana,Volt,Conduit,2026-02-01,2026-02-28,100"

// These are Ana's and Bo's cells of other names.
fn called(anas: Str, bos: Str) -> Files {
  ana_and_bo.with_column("apprentices.csv", " Other Names", [("Ana", anas), ("Bo", bos)])
}

fn loaded(files: Files, row_limit: Hours? = none) -> Contents {
  files.load("2026-06-30", row_limit)
}

fn mistake_in(files: Files, row_limit: Hours? = none) -> Text {
  _ = loaded(files, row_limit) catch e { return "{e.file}:{e.line}: {e.message}" }
  "none"
}

test "a program has requirements, and kinds with their headings and caps" {
  expect loaded(nobody).program == Program {
    requirements: [
      Requirement { name: "Wiring", hours: 10_00 },
      Requirement { name: "Safety", hours: 2_50 },
    ],
    kinds: [
      Kind { name: "Conduit", counts_toward: [0] },
      Kind { name: "Inspection", counts_toward: [1, 0], cap: 8_00 },
      Kind { name: "Sweeping", counts_toward: [], cap: 0 },
    ],
  }
}

test "a program with a mistake is refused" {
  expect mistake_in(Files([], usual_kinds)) == "requirements.csv:1: there are no requirements"
  expect mistake_in(Files(["A,1", "a,2"], usual_kinds))
    == `requirements.csv:3: the requirement "a" is listed twice`
  expect mistake_in(no_kinds.with_rows("kinds.csv", ["A,,", "A,,"]))
    == `kinds.csv:3: the kind of work "A" is listed twice`
  expect mistake_in(no_kinds.with_rows("kinds.csv", ["A,Wiring; Safty,"]))
    == `kinds.csv:2: there's no requirement called "Safty"`
  expect mistake_in(no_kinds.with_rows("kinds.csv", ["A,Wiring,none"]))
    .starts_with(`kinds.csv:2: "cap" should be`)
}

test "records go to their apprentices in order of date, with one spelling for an employer" {
  found = loaded(ana_and_bo.with_records([
    "ana,2026-06-30,Volt,Inspection,8,yes", "Bo,2026-01-01,Amp,Conduit,1,yes",
    "ANA,2025-02-01,VOLT,conduit,7.25,",
  ])).apprentices
  expect found.map(person => person.records.map(record => record.line)) == [[4, 2], [3]]
  expect found[0].records.all(record => record.employer == "Volt")
  expect found[0].work() == [
    Work { kind: 0, hours: 7_25, is_signed: false },
    Work { kind: 1, hours: 8_00, is_signed: true },
  ]
}

test "a record that's entered twice is refused, however it's spelled" {
  again = each(shift, "ANA ,2026-02-01,volt,conduit,8.00,YES", "Ana,2026-02-01,Volt,Conduit,8,no")
  expect mistake_in(ana_and_bo.with_records([shift, again]))
    .starts_with("records.csv:3: this repeats line 2 of records.csv")
  expect mistake_in(ana_and_bo.with_records([shift]).with_past_records([again]))
    .starts_with("past_records.csv:2: this repeats line 2 of records.csv")
}

test "odd spaces inside a name hide no repeat, and make no second employer or apprentice" {
  gap = each("  ", "\u{a0}", "\t", " \u{200b}")
  first = shift.replace("Volt", "Hearth Electric")
  again = shift.replace("Volt", "Hearth{gap}Electric")
  expect mistake_in(ana_and_bo.with_records([first, again]))
    .starts_with("records.csv:3: this repeats line 2")

  found = loaded(ana_and_bo.with_records([first, again.replace("02-01", "02-02")])).apprentices
  expect found[0].records.map(record => record.employer) == ["Hearth Electric", "Hearth Electric"]

  past_rows = [shift.replace("Ana", "Zed Ito"), shift.replace("Ana", "Zed{gap}Ito")]
  expect mistake_in(ana_and_bo.with_past_records(past_rows))
    .starts_with("past_records.csv:3: this repeats line 2")

  twice = ["A B,2026-01-01,2026-12-31", "A{gap}B,2026-01-01,2026-12-31"]
  expect mistake_in(nobody.with_rows("apprentices.csv", twice)).ends_with("is listed twice")
}

test "records that differ in apprentice, date, kind or hours are both kept" {
  (was, now) = each(("Ana", "Bo"), ("02-01", "02-02"), ("Conduit", "Sweeping"), ("8", "7"))
  expect loaded(ana_and_bo.with_records([shift, shift.replace(was, now)])).apprentices
      .sum(person => person.records.size)
    == 2
}

test "records that differ only in employer are both kept, unless both are signed" {
  elsewhere = shift.replace("Volt", "Amp")
  (first, second) = each(("yes", "no"), ("no", "yes"), ("no", "no"))
  rows = [shift.replace("yes", first), elsewhere.replace("yes", second)]
  expect loaded(ana_and_bo.with_records(rows)).apprentices[0].records.size == 2
  expect mistake_in(ana_and_bo.with_records([shift, elsewhere]))
    == "records.csv:3: this repeats line 2 of records.csv, apart from the employer. Remove one, or if they're separate shifts, add them into one row"
}

test "a record of an unknown person, an unknown kind or a later day is refused" {
  expect mistake_in(ana_and_bo.with_records([shift.replace("Ana", "Anna")]))
    == `records.csv:2: there's no apprentice called "Anna"`
  expect mistake_in(ana_and_bo.with_records([shift.replace("Conduit", "Pipe")]))
    == `records.csv:2: there's no kind of work called "Pipe"`
  expect mistake_in(ana_and_bo.with_records([shift.replace("02-01", "07-01")]))
    == "records.csv:2: the work is dated 2026-07-01, but today is 2026-06-30"
}

test "past records may be anyone's who isn't on the roster, and are credited to nobody" {
  found = loaded(ana_and_bo.with_past_records([
    shift.replace("Ana", "Anna"),
    shift.replace("Ana", "Zed"),
  ])).apprentices
  expect found.all(person => person.records.is_empty())
}

test "a past record of anyone on the roster is refused, however the name is typed" {
  name = each("Ana", " BO ", "A\u{200b}na", "\u{ff22}o")
  rows = [shift.replace("Ana", "Zed"), shift.replace("Ana", name)]
  expect mistake_in(ana_and_bo.with_past_records(rows))
    .starts_with("past_records.csv:3: \"{name.trim()}\" is in apprentices.csv.")
}

test "a roster with a mistake is refused" {
  expect mistake_in(ana_and_bo.with_rows("apprentices.csv", ["ana,2026-01-01,2026-12-31"]))
    == `apprentices.csv:4: the apprentice "ana" is listed twice`
  expect mistake_in(nobody.with_rows("apprentices.csv", ["Ana,2026-01-02,2026-01-01"]))
    == "apprentices.csv:2: the due date is before the start"
}

// Each part of a shift has two values, so that generated rows often repeat one.
data Shift { is_ana: Bool, is_march: Bool, is_volt: Bool, is_conduit: Bool, is_long: Bool }
data Entry { shift: Shift, is_signed: Bool, is_sloppy: Bool }

fn Entry.row(self) -> Text {
  cells = [
    if @shift.is_ana { "Ana" } else { "Bo" },
    if @shift.is_march { "2026-03-01" } else { "2026-02-01" },
    if @shift.is_volt { "Volt Works" } else { "Amp Works" },
    if @shift.is_conduit { "Conduit" } else { "Inspection" },
    if @shift.is_long { "10.5" } else { "0.5" },
  ]
  if not @is_sloppy {
    return "{cells.join(",")},{if @is_signed { "yes" } else { "no" }}"
  }

  sloppy = cells.join(" , ").upper_ascii().replace(" ", " \u{a0}")
  ",,,,,\r\n\r\n{sloppy}0,{if @is_signed { " YES" } else { "" }}"
}

fn Entry.repeats(self, earlier: Entry) -> Bool {
  is_same_work = Shift { ..@shift, is_volt: earlier.shift.is_volt } == earlier.shift
  @shift == earlier.shift or (is_same_work and @is_signed and earlier.is_signed)
}

// The claims would also hold of a loader that refused everything.
test "rows are refused only for a repeat, and otherwise load as they were written" (
  entries: [Entry; 6],
) {
  rows = entries.map(entry => entry.row())
  lines =
    List.filled_by(entries.size, at => 1 + entries[..at + 1].sum(entry => entry.row().lines().size))
  for at, entry in entries {
    if not entries[..at].any(earlier => entry.repeats(earlier)) { continue }
    mistake = mistake_in(ana_and_bo.with_records(rows))
    expect any earlier in 0..at {
      entry.repeats(entries[earlier])
        and mistake.starts_with("records.csv:{lines[at]}: this repeats line {lines[earlier]} ")
    }

    return
  }

  by_date = entries.sorted_by(entry => entry.shift.is_march)
  expected = [true, false].map(
    is_ana => by_date.filter(entry => entry.shift.is_ana == is_ana).map(entry => Work {
      kind: if entry.shift.is_conduit { 0 } else { 1 },
      hours: if entry.shift.is_long { 10_50 } else { 50 },
      is_signed: entry.is_signed,
    })
  )
  expect loaded(ana_and_bo.with_records(rows)).apprentices.map(person => person.work()) == expected
}

test "a name with nothing that can be seen is blank" {
  unseen = each("\u{200b}", "\u{200e}")
  expect mistake_in(ana_and_bo.with_records([shift, shift.replace("Volt", unseen)]))
    == `records.csv:3: "employer" is blank`
  expect loaded(no_kinds.with_rows("kinds.csv", [
    "A,Wiring;{unseen},",
  ])).program.kinds[0].counts_toward == [0]
}

// The claim would also hold of a loader that refused too much.
test "a row limit refuses just the class's rows that are above it" (limit: Hours, amount: Hours) {
  chosen = each(amount, limit, min(limit + 1, 1_000_000_00))
  row = "2026-02-01,Volt,Conduit,{hours.show(chosen).replace(",", "")},{each("yes", "no")}"
  outcome =
    mistake_in(ana_and_bo.with_records(["Ana,{row}"]).with_past_records(["Zed,{row}"]), limit)
  expect if chosen > limit {
    outcome.starts_with("records.csv:2: the row has")
  } else {
    outcome == "none"
  }

  expect loaded(ana_and_bo.with_past_records(["Zed,{row}"]), limit) succeeds
}

// A name is drawn from these, which have the marks that mean something in a file, and their like.
const name_pieces: [Str] = [
  "Tools",
  "a",
  " ",
  ";",
  ",",
  "\"",
  "\n",
  "\u{a0}",
  "\u{200b}",
  "\u{ff1b}",
]

test "any requirement that's accepted can be named in kinds.csv" (choices: List<u8>) {
  name = choices.map(choice => name_pieces[choice % name_pieces.size]).join("")
  cell = "\"{name.replace("\"", "\"\"")}\""
  requirement_rows = ["Wiring,10", "{cell},10"]
  mistake = mistake_in(Files(requirement_rows, []))
  if mistake == "none" {
    files = Files(requirement_rows, ["Hoisting,{cell},"])
    expect loaded(files).program.kinds[0].counts_toward == [1]
  } else {
    expect mistake.starts_with("requirements.csv:3: ")
    expect name.has(';') or spelling.is_blank(name) or (name.has('\n') and name.has(','))
  }
}

test "placements go to their apprentices by first day and then by line, and aren't records" {
  rows = [
    "ana,Amp,Conduit,2026-12-01,2027-03-01,7.25",
    "Bo,AMP,Sweeping,2026-01-01,2026-01-01,0",
    " ANA ,VOLT,inspection,2026-02-01,2026-03-31,1000000",
    booking,
  ]
  found = loaded(ana_and_bo.with_records([shift]).with_placements(rows), 8_00).apprentices
  expect found.map(person => person.records.size) == [1, 0]
  expect found.map(
    person => person.placements.map(
      it => "{it.line} {it.employer} {it.kind} {it.from} {it.to} {it.hours}"
    )
  )
    == [
      [
        "4 Volt 1 2026-02-01 2026-03-31 100000000",
        "5 Volt 0 2026-02-01 2026-02-28 10000",
        "2 Amp 0 2026-12-01 2027-03-01 725",
      ],
      ["3 Amp 2 2026-01-01 2026-01-01 0"],
    ]
}

test "a placement with a mistake is refused" {
  (was, now, message) = each(
    ("Ana", "Anna", `there's no apprentice called "Anna"`),
    ("Conduit", "Pipe", `there's no kind of work called "Pipe"`),
    ("02-28", "01-31", "the placement ends before it begins"),
    (
      "2026-02-01",
      "2025-12-31",
      "the placement begins on 2025-12-31, before the start on 2026-01-01",
    ),
    ("Volt", "", `"employer" is blank`),
    ("02-28", "02-29", `"to" should be a date such as 2026-03-31, but is "2026-02-29"`),
    ("100", "", `"hours" should be hours from 0 to 1000000, with up to two decimals, but is ""`),
  )
  expect mistake_in(ana_and_bo.with_placements([booking.replace(was, now)]))
    == "placements.csv:2: {message}"
}

type DayOfMarch = Int where 10 <= it <= 25

data Stint {
  is_ana: Bool,
  is_volt: Bool,
  kind: u8,
  is_time_off: Bool,
  first: DayOfMarch,
  more_days: u8,
}

fn Stint.days(self) -> List<Int> { List.filled_by(1 + @more_days % 6, at => @first + at) }

fn Stint.row(self) -> Text {
  [
    if @is_ana { "Ana" } else { "Bo" },
    if @is_volt { "Volt" } else { "Amp" },
    ["Conduit", "Inspection", "Sweeping"][@kind % 3],
    "2026-03-{@first},2026-03-{@first + @days().size - 1}",
    if @is_time_off { "0" } else { "0.01" },
  ].join(",")
}

fn Stint.overlaps(self, other: Stint) -> Bool {
  @is_ana == other.is_ana
    and (@kind % 3 == other.kind % 3 or @is_time_off != other.is_time_off)
    and @days().any(day => other.days().has(day))
}

// The claims would also hold of a loader that refused everything.
test "placements are refused only for a shared day, at the first line that has one" (
  stints: [Stint; 6],
) {
  rows = stints.map(stint => stint.row())
  for at, stint in stints {
    overlapped = List.filled_by(at, it => it).filter(it => stint.overlaps(stints[it]))
    named = overlapped.min_by(it => stints[it].first) else continue
    mistake = mistake_in(ana_and_bo.with_placements(rows))
    expect mistake.starts_with("placements.csv:{at + 2}: this shares a day with line {named + 2},")
    expect mistake.contains("time off") == (stint.is_time_off != stints[named].is_time_off)
    return
  }

  expect loaded(ana_and_bo.with_placements(rows)).apprentices.sum(person => person.placements.size)
    == stints.size
}

test "of the rows that one overlaps, it names the first to begin, and then the first in the file" {
  starts = [each(10, 11), each(10, 11), each(10, 11)]
  (earlier, later) = each((8, 0), (0, 8))
  rows = List.filled_by(3, at => {
    "Ana,Volt,{["Sweeping", "Conduit", "Inspection"][at]},2026-03-{starts[at]},2026-03-{20 - at},{earlier}\n"
  })

  last = "Ana,Amp,Conduit,2026-03-15,2026-03-15,{later}"
  expect mistake_in(ana_and_bo.with_placements([rows.join("") + last])).starts_with(
    "placements.csv:5: this shares a day with line {2 + (starts.find(10) else 0)}, and one"
  )
}

test "a placement doesn't change how an employer is spelled, in either file of records" {
  bookings = [booking.replace("Volt", "VOLT"), "Bo,AMP,Conduit,2026-02-01,2026-02-01,8"]
  found = loaded(
    ana_and_bo.with_records([shift])
      .with_past_records(["Zed,2025-02-01,Amp,Conduit,8,yes"])
      .with_placements(bookings)
  )
  expect found.apprentices[0].records[0].employer == "Volt" and found.past[0].employer == "Amp"
  expect found.apprentices.map(person => person.placements[0].employer) == ["Volt", "Amp"]
}

test "her other names are kept as first spelled, without blanks, repeats or her own name" {
  found = loaded(called("; ANA;Ana  Ito;;\u{200b};\u{a0}A. Ito ;ana ito; ", "")).apprentices
  expect found.map(person => person.name) == ["Ana", "Bo"]
  expect found.map(person => person.other_names) == [["Ana  Ito", "A. Ito"], []]
}

test "the column of other names may be left out, but can't be there twice" {
  expect loaded(ana_and_bo).apprentices.all(person => person.other_names.is_empty())

  twice = mistake_in(nobody.with_column("apprentices.csv", "due"))
  headings = "other names,apprentice,start,due,OTHER NAMES"
  expect twice.starts_with("apprentices.csv:1: ")
  expect mistake_in(nobody.replacing("apprentices.csv", "apprentice,start,due", headings)) == twice
}

test "a record or a placement under one of her other names is hers" {
  name = each("Ana Ito", " a.\u{a0} ITO")
  found = loaded(also_called.with_records([shift.replace("Ana", name)])
    .with_placements([booking.replace("Ana", name)])).apprentices
  expect found.map(person => (person.records.size, person.placements.size)) == [(1, 1), (0, 0)]
}

test "nothing is guessed from part of a name, or from the whole cell" {
  name = each("Ito", "A Ito", "Ana Ito; A. Ito")
  expect mistake_in(also_called.with_records([shift.replace("Ana", name)]))
    == "records.csv:2: there's no apprentice called \"{name}\""
}

test "a name that would mean two apprentices is refused, though no row gives it" {
  (anas, bos, name) =
    each(("", "ana", "ana"), ("BO", "", "Bo"), ("A. Ito", "Bob; a. ito", "a. ito"))
  expect mistake_in(called(anas, bos))
    == "apprentices.csv:3: \"{name}\" is already a name of Ana. Two apprentices can't share a name"
}

test "a shift can't be entered again under another of her names" {
  (first, second) = each(("Ana", "Ana Ito"), ("Ana Ito", "Ana"), ("Ana Ito", "A. Ito"))
  once = shift.replace("Ana", first)
  again = shift.replace("Ana", second)
  for row in [again, again.replace("yes", "no"), again.replace("Volt", "Amp")] {
    expect mistake_in(also_called.with_records([once, row]))
      .starts_with("records.csv:3: this repeats line 2 of records.csv")
  }

  expect mistake_in(also_called.with_records([once]).with_past_records([again]))
    .starts_with("past_records.csv:2: this repeats line 2 of records.csv")
}

test "a past record under one of her other names is refused" {
  expect mistake_in(also_called.with_past_records([shift.replace("Ana", "a. ito")]))
    .starts_with(`past_records.csv:2: "a. ito" is in apprentices.csv.`)
}

test "a placement under another of her names can't overlap one of hers, or precede her start" {
  renamed = booking.replace("Ana", "A. Ito")
  expect mistake_in(also_called.with_placements([booking, renamed]))
    .starts_with("placements.csv:3: this shares a day with line 2,")

  early = renamed.replace("2026-02-01", "2025-12-31")
  expect mistake_in(also_called.with_placements([early]))
    .starts_with("placements.csv:2: the placement begins on 2025-12-31,")
}

// The row gives one of the names that its apprentice goes by, in place of her own.
fn with_name(row: Str, choice: u8) -> Text {
  ana = ["Ana", "Ana Ito", "a.  ito"][choice % 3]
  bo = ["Bo", "BOB"][choice % 2]
  row.replace("Ana", ana).replace("ANA", ana).replace("BO", bo).replace("Bo", bo)
}

// Everyone's records and placements, apart from the names that they gave, or else the mistake.
fn outcome_of(rows: [Text], placement_rows: [Text]) -> List<Text> {
  found = loaded(also_called.with_records(rows).with_placements(placement_rows)) catch e {
    return ["{e}"]
  }

  found.apprentices.flat_map(person => [
    "{person.records.map(it => "{it.line} {it.date} {it.employer} {it.work}")}",
    "{person.placements.map(it => "{it.line} {it.employer} {it.kind} {it.from} {it.to} {it.hours}")}",
  ])
}

test "the files are refused alike, or load alike, whichever of her names each row gives" (
  entries: [(Entry, u8); 5],
  stints: [(Stint, u8); 4],
) {
  expect outcome_of(
    entries.map(((entry, choice)) => with_name(entry.row(), choice)),
    stints.map(((stint, choice)) => with_name(stint.row(), choice)),
  ) == outcome_of(entries.map(it => it.0.row()), stints.map(it => it.0.row()))
}

// Each name has two spellings, side by side. The last two are blank.
const spellings: [Str] = [
  "Ana",
  "ANA",
  "Bo",
  "bo",
  "C D",
  "c  d",
  "E'F",
  "e\u{2019}f",
  "G",
  "g",
  "",
  "\u{200b}",
]

// The claims would also hold of a loader that refused every roster.
test "other names are refused only if they're shared, and are logged as first spelled" (
  choices: [[u8; 3]; 2],
) {
  parts = choices.map(cell => cell.map(choice => choice % spellings.size))
  cells = parts.map(cell => cell.map(at => spellings[at]).join(" ; "))
  is_shared = [0, 1, 2, 3, 4].any(
    name => [0, 1].all(who => who == name or parts[who].any(at => at / 2 == name))
  )
  mistake = mistake_in(called(cells[0], cells[1]))
  if is_shared {
    expect mistake.starts_with("apprentices.csv:3: ") and mistake.ends_with("can't share a name")
    return
  }

  expect mistake == "none"
  for who, cell in parts {
    for given, name in spellings[..10] {
      first = cell.first_where(at => at / 2 == given / 2) else continue
      person = loaded(called(cells[0], cells[1])
        .with_records([shift.replace("Ana", name)])).apprentices[who]
      logged_as = person.records[0].other_name.map(at => person.other_names[at])
      expect if given / 2 == who { logged_as is none } else { logged_as == spellings[first] }
    }
  }
}
