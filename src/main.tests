// These tests run the real main on a fake terminal. Time is simulated, so waiting takes no time.
import sockets { FakeSignals }
import system { FakeDisk, FakeEnv, FakeLog, FakeStdin, FakeStdout }
import unix { FakeTerminal }
import ./testing/class_files { Files, usual_today }
import ./testing/example_files { carla_booked, example, other_names, turkish_names }

fn disk_with_example() -> FakeDisk {
  var disk = FakeDisk.new()
  for name, text in example.texts { disk.files["class/{name}"] = copy text.bytes }
  disk
}

with Env = FakeEnv { arguments: ["class", "--today", usual_today] },
  Fs, Disk, FileInfo, FileControl = disk_with_example(),
  Log = FakeLog.new(),
  Signals = FakeSignals.new(),
  Stdin = FakeStdin { input: [], stays_open: true },
  Stdout, Console = FakeStdout.new(),
  Terminal = FakeTerminal.new()

// Puts these on the disk, in place of the example's.
fn save(files: Files) {
  for name, text in files.texts { Fs.files["class/{name}"] = copy text.bytes }
}

fn limit_rows_to(limit: Str) {
  Env.arguments = ["class", "--today", usual_today, "--row-limit", limit]
}

// Runs the program, which has to refuse the files and show no class, and returns what it said.
fn refusal() -> Text {
  Stdin.after(1s, "q")
  expect main() == 1 and Stdout.out.is_empty() and Log.lines.size == 1
  Log.lines[0]
}

// Runs the program, which has to open the class, and returns what it drew, with single spaces in
// place of the terminal's codes. Ctrl-L has each word drawn whole.
fn drawn_after(keys: Str) -> Text {
  Stdin.after(1s, "{keys}\x0c")
  Stdin.after(2s, "q")
  expect main() == 0
  pieces = Stdout.out.utf8_lossy().split_text("\x1b[").map(piece => without_code(piece))
  pieces.join(" ").words().list().join(" ")
}

// A code ends at its first letter.
fn without_code(piece: Str) -> Text {
  if piece.bytes.find_where(byte => byte.is_letter()) is some(at) { piece[at + 1..] } else { piece }
}

// The example, with a requirement whose only kind of work nobody has done.
fn with_fire_alarms(cap: Str) -> Files {
  example
    .with_rows("requirements.csv", ["Fire alarms,10"])
    .with_rows("kinds.csv", ["Alarm wiring,Fire alarms,{cap}"])
}

// These keys open Dev's Safety and code.
const dev_safety = "\r\x1b[B\x1b[B\x1b[B\x1b[B\r"

const dev_at_volt = "Dev Patel,2026-12-11,Volt,Inspections,18,yes"
const dev_held_back = "dev patel,2025-05-16,County Inspection Office,Inspections,36"

const not_utf8 = "this isn't UTF-8 text. Save the file as CSV UTF-8"
const bad_hours = "should be hours from 0 to 1000000, with up to two decimals, but is"
const joined_lines = `a " may have joined lines into one row. Write out what the " stands for, or take the line break out of the cell`

// None of these is a character by itself.
type HighByte = u8 where it >= 0x80

// The terminal

test "q quits, and the terminal is put back" {
  // If the q were lost, the program would rightly keep running.
  run_as_written()
  Stdin.after(2s, "q")
  expect main() == 0 and Terminal.mode is :normal
  expect Stdout.out.contains("Carla")
}

test "a key that comes right after Esc isn't lost" {
  run_as_written()
  Stdin.after(1s, "\r\x1bq")
  expect main() == 0
}

test "Ctrl-C isn't a success" {
  run_as_written()
  Stdin.after(1s, "\x03")
  expect main() == 130
}

test "the terminal is put back after SIGTERM" {
  run_as_written()  // If the signal were lost, the program would rightly keep running.
  Signals.after(1s, :term)
  _ = main()
  expect Terminal.mode is :normal and Signals.exit_signal == :term
}

test "it says so if there's no terminal" {
  Terminal.attached = false
  expect main() == 1 and Log.lines.any(line => line.contains("can't use the terminal"))
}

// Today's date and the row limit

test "without --today, it goes by the computer's date" {
  run_as_written()
  Env.arguments = ["class"]
  Stdin.after(1s, "q")

  // The simulated clock starts on this day.
  expect main() == 0 and Stdout.out.contains("2027-03-01")
}

test "work that's dated after --today is refused" {
  run_as_written()
  Env.arguments = ["class", "--today", "2027-01-05"]
  save(example.with_records(["Dev Patel,2027-01-06,Volt,Inspections,36,yes"]))
  expect refusal()
    == "hours: records.csv, line 53: the work is dated 2027-01-06, but today is 2027-01-05"
}

test "without a row limit, a row may have any hours" {
  run_as_written()
  save(example.with_records(["Dev Patel,2026-12-11,Volt,Inspections,1000000,yes"]))
  expect drawn_after("").contains("Dev Patel Complete")
}

// The example's longest row is line 4, with 420 hours.
test "exactly the row limit is allowed" {
  run_as_written()
  limit_rows_to("420")
  expect drawn_after("").contains("Dev Patel Overdue 2026-12-18 98% Safety and code 36 ")
}

test "a hundredth above the row limit is refused" {
  run_as_written()
  limit_rows_to("419.99")
  expect refusal()
    .starts_with("hours: records.csv, line 4: the row has 420 hours, but the limit is 419.99.")
}

test "a row above the row limit is refused, signed or not, with both figures" {
  run_as_written()
  limit_rows_to("420")
  save(example.with_records(["Dev Patel,2026-12-11,Volt,Inspections,800,{each("yes", "no")}"]))
  expect refusal()
    == "hours: records.csv, line 53: the row has 800 hours, but the limit is 420. Correct its hours, or raise --row-limit"
}

test "a row limit that isn't written like other hours is a bad option" {
  run_as_written()
  limit_rows_to(each("-1", "8.125", "", "ten", "1,000", "1000000.01", "1e3", "1.200"))
  Stdin.after(1s, "q")
  expect main() == 2 and Stdout.out.is_empty()
  expect Log.lines[0].contains("--row-limit must be hours from 0 to 1000000")
}

// Opening the files

test "past_records.csv may be left out" {
  run_as_written()
  _ = Fs.files.swap_remove("class/past_records.csv")
  Stdin.after(1s, "q")
  expect main() == 0
}

test "a placements.csv with only its headings is like none" {
  run_as_written()
  if each(true, false) { save(example.with_placements([])) }
  drawn = drawn_after("")
  places = [
    "Dev Patel Overdue",
    "Elin Berg Behind",
    "Carla Reyes Needs placing",
    "Grace Liu Not started",
    "Ben Okafor On track",
    "Femi Adeyemi On track",
    "Ana Ito Complete",
  ].map(row => drawn.find_bytes(row) else panic("{row} isn't drawn"))
  expect places.is_sorted()
}

test "any other file that's missing is named" {
  run_as_written()
  name = each("requirements.csv", "kinds.csv", "apprentices.csv", "records.csv")
  _ = Fs.files.swap_remove("class/{name}")
  expect main() == 1 and Log.lines.any(line => line.contains("class/{name}"))
}

test "a file that's there but can't be read isn't skipped" {
  run_as_written()
  if each(true, false) {
    Fs.files["class/past_records.csv"] = [0xff]
  } else {
    Fs.denied.push("class/past_records.csv")
  }

  expect main() == 1 and Log.lines.any(line => line.contains("past_records.csv"))
}

test "a placements.csv that can't be read isn't skipped" {
  run_as_written()
  save(example.with_placements([]))
  if each(true, false) {
    Fs.files["class/placements.csv"].push(0xff)
  } else {
    Fs.denied.push("class/placements.csv")
  }

  expect refusal().contains("placements.csv")
}

test "a mistake is reported before the screen opens" {
  run_as_written()
  Fs.files["class/kinds.csv"] = copy "kind,counts toward,cap\nConduit,Plumbing,\n".bytes
  expect main() == 1 and Stdout.out.is_empty()
  expect Log.lines == [`hours: kinds.csv, line 2: there's no requirement called "Plumbing"`]
}

test "a record's mistakes are reported in the order of its cells" {
  run_as_written()
  (row, message) = each(
    ("Nobody,2027-02-01,,Welding,x,maybe", `there's no apprentice called "Nobody"`),
    ("Dev Patel,2027-02-01,,Welding,x,maybe", "the work is dated 2027-02-01,"),
    ("Dev Patel,2027-01-06,,Welding,x,maybe", `"employer" is blank`),
    ("Dev Patel,2027-01-06,Volt,Welding,x,maybe", `there's no kind of work called "Welding"`),
    ("Dev Patel,2027-01-06,Volt,Conduit,x,maybe", `"hours" should be`),
    ("Dev Patel,2027-01-06,Volt,Conduit,8,maybe", `"signed" should be`),
  )
  save(example.with_records([row]))
  expect refusal().starts_with("hours: records.csv, line 53: {message}")
}

test "mistakes are reported in records.csv, then past_records.csv, and then placements.csv" {
  run_as_written()
  (current, past, place) = each(
    ("Welding", "Welding", "records.csv, line 53"),
    ("Conduit", "Welding", "past_records.csv, line 6"),
    ("Conduit", "Conduit", "placements.csv, line 2"),
  )
  files = example.with_records(["Dev Patel,2027-01-06,Volt,{current},8,yes"])
    .with_past_records(["Hugo Marsh,2024-12-11,Volt,{past},8,yes"])
    .with_placements(["Ben Okafor,Volt,Welding,2027-02-01,2027-02-05,40"])
  save(files)
  expect refusal() == "hours: {place}: there's no kind of work called \"Welding\""
}

// Text that isn't UTF-8

test "a file in Windows-1252 is refused at the line with the accent" {
  run_as_written()
  Fs.files["class/records.csv"].extend(concat([
    "Ana Ito,2025-11-15,Caf",
    [0xe9],
    " Volt,Panel installs,8,yes\n",
  ]))
  expect refusal() == "hours: records.csv, line 53: {not_utf8}"
}

test "a file in UTF-16 is refused at its first line" {
  run_as_written()
  is_little_endian = each(true, false)
  var saved = List<u8>()
  for unit in [u16(0xfeff)].list() + Fs.files["class/records.csv"].map(byte => u16(byte)) {
    if is_little_endian { saved.put_le16(unit) } else { saved.put_be16(unit) }
  }

  Fs.files["class/records.csv"] = saved
  expect refusal() == "hours: records.csv, line 1: {not_utf8}"
}

test "the first bad byte is reported at its line, wherever it is in any file" (
  place: (u8, u8),
  bad: HighByte,
  is_crlf: Bool,
) {
  run_as_written()
  name = example.texts.keys()[each(0..example.texts.size)]

  // Good characters of several bytes and empty lines come before it, and another bad byte after.
  var lines = "\u{feff}Café\n\n{example.texts[name]}\n".lines().map(line => copy line.bytes)
  at = 1 + place.0 % (lines.size - 1)
  lines[at].insert(place.1 % (lines[at].size + 1), bad)
  lines.push([0xff])

  Fs.files["class/{name}"] = lines.join(if is_crlf { "\r\n" } else { "\n" })
  expect refusal() == "hours: {name}, line {at + 1}: {not_utf8}"
}

// Ditto marks

test "ditto marks that would swallow a record are refused" {
  run_as_written()
  note = each(`"`, "site B")
  save(example.with_column("records.csv", "notes").with_records([
    "Dev Patel,2026-12-09,Volt,Inspections,10,yes,site B",
    "Dev Patel,2026-12-10,Volt,Inspections,18,yes,{note}",
    "Dev Patel,2026-12-11,Volt,Inspections,8,yes,{note}",
  ]))
  if note == `"` {
    expect refusal() == "hours: records.csv, line 54: {joined_lines}"
  } else {
    drawn = drawn_after("\x1b[F\x1b[A\r")
    expect drawn.contains("Dev Patel Complete")
    expect drawn.contains("2,000 signed hours = 2,000 credited + 0 unused")
  }
}

test "ditto marks that would swallow a placement are refused" {
  run_as_written()
  save(example.with_placements([
    "Ben Okafor,Volt,Conduit,2027-01-08,2027-01-09,8",
    `Ben Okafor,",Conduit,2027-01-11,2027-01-12,8`,
    `Ben Okafor,",Conduit,2027-01-13,2027-01-14,8`,
  ]))
  expect refusal() == "hours: placements.csv, line 3: {joined_lines}"
}

test "a note of two lines is accepted" {
  run_as_written()
  save(example.with_column("records.csv", "notes").with_records([
    "Dev Patel,2026-12-11,Volt,Inspections,36,yes,\"site B, east wing\nsigned late\"",
  ]))
  expect drawn_after("").contains("Dev Patel Complete")
}

// The form of hours

test "hours may have two decimals that are zeros" {
  run_as_written()
  save(example.with_records(["Dev Patel,2026-12-11,Volt,Inspections,36.00,yes"]))
  expect drawn_after("").contains("Dev Patel Complete")
}

test "a record's hours are refused with an exponent or a third decimal, even a zero" {
  run_as_written()
  written = each("1.200", "1e2", "3.6E1", "36.000")
  save(example.with_records(["Dev Patel,2026-12-11,Volt,Inspections,{written},yes"]))
  expect refusal() == "hours: records.csv, line 53: \"hours\" {bad_hours} \"{written}\""
}

test "a third decimal is refused in every other file that has hours" {
  run_as_written()
  (file, was, now, line, column) = each(
    ("requirements.csv", "600", "1.200", 2, "hours"),
    ("kinds.csv", "400", "400.000", 6, "cap"),
    ("past_records.csv", "340", "340.000", 2, "hours"),
    ("placements.csv", "150", "1.500", 2, "hours"),
  )
  save(example.with_placements(carla_booked).replacing(file, was, now))
  expect refusal() == "hours: {file}, line {line}: \"{column}\" {bad_hours} \"{now}\""
}

// Names

test "a requirement with a semicolon in its name is refused at its own line" {
  run_as_written()
  files = example.with_rows("requirements.csv", ["Tools; rigging,10"])
  save(each(files, files.with_rows("kinds.csv", ["Hoisting,Tools; rigging,"])))
  expect refusal()
    == `hours: requirements.csv, line 7: "Tools; rigging" has a ";", which separates requirements in kinds.csv. Name it without one`
}

test "two apprentices whose names differ only in the dot of an i are one name listed twice" {
  run_as_written()
  save(example.with_rows("apprentices.csv", [
    "Ece Yılmaz,2026-01-05,2027-06-30",
    "Ece Yilmaz,2026-01-05,2027-06-30",
  ]))
  expect refusal() == `hours: apprentices.csv, line 10: the apprentice "Ece Yilmaz" is listed twice`
}

test "a record under another name is refused until apprentices.csv lists that name" {
  run_as_written()
  files = example.with_records(["devendra  PATEL,2026-12-11,Volt,Inspections,40,yes"])
  if each(true, false) {
    save(files.with_other_names(other_names))
    expect drawn_after("").contains("Dev Patel Complete")
  } else {
    save(files)
    expect refusal()
      == `hours: records.csv, line 53: there's no apprentice called "devendra  PATEL"`
  }
}

test "part of one of his other names is refused" {
  run_as_written()
  save(example.with_other_names(other_names)
    .with_records(["Devendra,2026-12-11,Volt,Inspections,40,yes"]))
  expect refusal() == `hours: records.csv, line 53: there's no apprentice called "Devendra"`
}

// Repeated records

test "a repeated record with a doubled space in its employer is refused" {
  run_as_written()
  save(example.with_records(["Ana Ito,2025-11-14,Hearth  Electric,Panel installs,320,yes"]))
  expect main() == 1 and Stdout.out.is_empty()
  expect Log.lines[0].starts_with("hours: records.csv, line 53: this repeats line 3 of records.csv")
}

test "a repeated record with a curly apostrophe in its employer is refused" {
  run_as_written()
  save(example.with_records([
    "Dev Patel,2026-12-11,O'Neil Electric,Inspections,18,yes",
    "Dev Patel,2026-12-11,O\u{2019}Neil Electric,Inspections,18,yes",
  ]))
  Stdin.after(1s, "q")
  expect main() == 1 and Stdout.out.is_empty()
  expect Log.lines[0].starts_with("hours: records.csv, line 54: this repeats line 53")
}

test "a signed shift that's entered again under another employer is refused" {
  run_as_written()
  save(example.with_records([dev_at_volt, "Dev Patel,2026-12-11,Volt Inc.,Inspections,18.00,yes"]))
  expect refusal().starts_with("hours: records.csv, line 54: this repeats line 53")
}

test "work at another employer that day is accepted if it's unsigned, or has other hours" {
  run_as_written()
  (cells, short) = each(("18.00,no", 18), ("17,yes", 1))
  save(example.with_records([dev_at_volt, "Dev Patel,2026-12-11,Volt Inc.,Inspections,{cells}"]))
  expect drawn_after("").contains("Dev Patel Overdue 2026-12-18 99% Safety and code {short} ")
}

// Past records

test "an employer that's only in past_records.csv reaches the screen" {
  run_as_written()
  down = "\x1b[B"

  // This opens Carla's motor controls. Ctrl-L then has each word drawn whole.
  Stdin.after(1s, "{down}{down}\r{down}{down}\r\x0c")
  Stdin.after(2s, "q")
  expect main() == 0 and Stdout.out.contains("Delta")
}

test "an employer's hours from years of past classes are shown whole" {
  run_as_written()
  limit_rows_to("420")
  save(example.with_past_records([
    "Hugo Marsh,2024-12-20,County Inspection Office,Inspections,123456.75,yes",
  ]))
  expect Terminal.columns == 80 and Terminal.rows == 24
  drawn = drawn_after(dev_safety)
  expect drawn.contains("Latest County Inspection")
  expect drawn.contains(" Inspections 123,666.75 2024-12-20 ")
}

test "in past_records.csv, equal shifts under two spellings are at two employers" {
  run_as_written()
  save(example.with_past_records([
    "Hugo Marsh,2024-12-11,Volt,Inspections,18,yes",
    "Hugo Marsh,2024-12-11,Volt Inc.,Inspections,18,yes",
  ]))

  // The list is scrolled to its end.
  drawn = drawn_after("{dev_safety}e\x1b[F")
  expect drawn.contains("Volt Inspections 18 2024-12-11")
  expect drawn.contains("Volt Inc. Inspections 18 2024-12-11")
}

test "a row of past_records.csv that names someone on the roster is refused, signed or not" {
  run_as_written()
  save(example.with_past_records(["{dev_held_back},{each("yes", "no")}"]))
  expect refusal()
    == `hours: past_records.csv, line 6: "dev patel" is in apprentices.csv. If it's the same person, move this row to records.csv. Otherwise, change the name`
}

test "a past record is refused under the capitals of one of his Turkish names" {
  run_as_written()
  name = each("DEV YILMAZ", "ALİ PATEL")
  save(example.with_other_names(turkish_names)
    .with_past_records(["{name},2026-12-11,Volt,Inspections,36,yes"]))
  expect refusal().starts_with("hours: past_records.csv, line 6: \"{name}\" is in apprentices.csv.")
}

test "hours from an earlier class are credited once they're in records.csv" {
  run_as_written()
  save(example.with_records(["{dev_held_back},yes"]))
  expect drawn_after("").contains("Dev Patel Complete")
}

// Placements

test "a placement with a mistake is refused at its own line" {
  run_as_written()
  (row, message) = each(
    ("Hugo Marsh,Volt,Conduit,2027-02-01,2027-02-28,100", "there's no apprentice called"),
    ("Carla Reyes,Volt,Welding,2027-02-01,2027-02-28,100", "there's no kind of work called"),
    ("Carla Reyes,Volt,Conduit,2027-02-02,2027-02-01,8", "the placement ends before it begins"),
    ("Grace Liu,Volt,Conduit,2027-01-31,2027-02-28,100", "the placement begins on 2027-01-31"),
  )
  save(example.with_placements(["Carla Reyes,Volt,Conduit,2027-02-01,2027-02-28,100", row]))
  expect refusal().starts_with("hours: placements.csv, line 3: {message}")
}

test "two placements of one kind that share a day are refused, whatever their employers" {
  run_as_written()
  save(example.with_placements([
    "Carla Reyes,Volt,Conduit,2027-02-01,2027-02-28,100",
    "carla reyes,Volt Inc.,Conduit,2027-02-28,2027-03-31,120",
  ]))
  expect refusal()
    == "hours: placements.csv, line 3: this shares a day with line 2, which has the same apprentice and kind. Remove one, or change its dates"
}

test "a placement may begin on the day after another ends" {
  run_as_written()
  save(example.with_placements([
    "Carla Reyes,Volt,Conduit,2027-02-01,2027-02-28,100",
    "carla reyes,Volt Inc.,Conduit,2027-03-01,2027-03-31,120",
  ]))
  expect drawn_after("").contains("Carla Reyes")
}

test "time off that shares a day with her work is refused, at the later line" {
  run_as_written()
  (from, position, later, earlier) =
    each(("2027-01-11", 3, 5, 2), ("2027-01-11", 0, 3, 2), ("2027-03-14", 3, 5, 3))
  leave = "Carla Reyes,On leave,Shop cleanup,{from},2027-03-14,0"
  var rows = carla_booked.list()
  rows.insert(position, leave)
  save(example.with_placements(rows))
  expect refusal()
    == "hours: placements.csv, line {later}: this shares a day with line {earlier}, and one of them is time off. The work has to be moved, or split around the time off"
}

test "a placement doesn't help someone overdue, start anyone, or come under the row limit" {
  run_as_written()
  limit_rows_to("420")
  save(example.with_placements([
    "Dev Patel,Volt,Inspections,2027-01-11,2027-01-15,40",
    "Grace Liu,Volt,Panel installs,2027-02-01,2027-07-31,1000",
  ]))
  drawn = drawn_after("\r\x1b[F\r")
  expect drawn.contains("Dev Patel Overdue 2026-12-18 98% Safety and code 36 ")
  expect drawn.contains("Grace Liu Not started 2028-07-28 0% Motor controls 300 …")
  expect drawn.contains("Volt Inspections 2027-01-11 2027-01-15 40 0 ")
}

test "a past placement isn't a signed record of an employer offering the work" {
  run_as_written()
  save(with_fire_alarms("")
    .with_placements(["Dev Patel,Volt,Alarm wiring,2026-11-02,2026-11-06,10"]))
  drawn = drawn_after("\r{"\x1b[B".repeat(5)}{each("", "\r")}")
  expect drawn.contains("No signed record shows an employer offering this work.")
}

// Work that nobody has done

test "work that nobody has done needs placing, unless its cap is too low" {
  run_as_written()
  (cap, standing) = each(("10", "Needs placing"), ("9.99", "Behind"))
  save(with_fire_alarms(cap))
  drawn = drawn_after("")
  expect drawn.contains("Elin Berg Behind")
  for name in ["Ana Ito", "Ben Okafor", "Carla Reyes", "Femi Adeyemi"] {
    expect drawn.contains("{name} {standing}")
  }
}

test "her screen says so if no work could meet the requirements" {
  run_as_written()
  cap = each("10", "9.99")
  save(with_fire_alarms(cap))
  drawn = drawn_after("{"\x1b[B".repeat(each(0..7))}\r")
  expect drawn.contains("No work could ever meet the program's requirements.") == (cap == "9.99")
}
