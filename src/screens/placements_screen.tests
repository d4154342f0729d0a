import ../testing/browsing { by_name, dev, down, left, lines_after, planned, rows_after, shows }
import ../testing/example_files { elin_booked, example }

test "planned hours open into her placements, past ones too, by first day" {
  class = example.with_placements(elin_booked).class()
  keys = "{by_name("Elin")}\r{planned}"
  expect rows_after(keys, class).has("Planned hours 143.32")
  expect shows("{keys}\r", "Class › Elin Berg › Planned hours", class)
  expect lines_after("{keys}\r", class)[2..9] == [
    "143.32 hours are planned after today and through 2027-06-30.",
    "",
    "Employer Work From To Hours Planned",
    "Volt Conduit 2026-11-01 2026-11-30 160 0",
    "Volt Inspections 2027-01-01 2027-01-30 100 76.66",
    "Volt Conduit 2027-06-21 2027-07-20 200 66.66",
    "",
  ]
}

test "the selected placement is named in full, with its line, and opens no further" {
  class = example.with_placements([
    "Carla Reyes,Northside Trade School,Classroom lab,2027-01-08,2027-03-14,350",
    "Carla Reyes,On leave,Conduit,2027-04-01,2027-04-30,0",
  ]).class()
  keys = "{by_name("Carla")}\r{planned}\r"
  expect shows(
    keys + each("", "\r"),
    "placements.csv, line 2: Northside Trade School, Classroom lab",
    class,
  )
  expect shows("{keys}{down}", "placements.csv, line 3: On leave, time off", class)
  expect shows("{keys}{down}{left}\r", "placements.csv, line 2:", class)
}

test "an employer that's only in placements.csv is spelled as on its first line there" {
  rows = [
    "Ben Okafor,NEW VOLT,Conduit,2027-03-01,2027-03-05,40",
    "Ben Okafor,New Volt,Conduit,2027-02-01,2027-02-05,40",
  ]
  class = example.with_placements(rows).class()
  keys = "{by_name("Ben")}\r{planned}"
  expect rows_after(keys, class).has("Planned hours 80")

  lines = lines_after("{keys}\r", class)
  expect lines[5..7] == [
    "NEW VOLT Conduit 2027-02-01 2027-02-05 40 40",
    "NEW VOLT Conduit 2027-03-01 2027-03-05 40 40",
  ]
  expect lines.has("placements.csv, line 3: NEW VOLT, Conduit")
}

test "someone with no placements is told so" {
  expect shows("{dev}{planned}\r\r", "There are no placements here.")
}
