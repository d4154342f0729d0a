import ../program { Requirement }
import ../testing/browsing { by_name, carla, dev, down, lines_after, rows_after, shows, up }
import ../testing/example_files { elin_booked, example }

test "an apprentice opens into her requirements" {
  expect shows(carla, "Class › Carla Reyes")
    and shows(carla, "Needs placing · from 2026-01-05 to 2027-06-30")
  expect shows(carla, "1,816 signed hours = 1,470 credited + 346 unused")
  expect rows_after(carla)[7..16] == [
    "Requirement Hours Required Short now Short when due",
    "Residential wiring 600 600 met",
    "Commercial wiring 420 600 180",
    "Motor controls 150 300 150 150",
    "Troubleshooting 300 300 met",
    "Safety and code 0 200 200 200",
    "Unused hours 346",
    "Unsigned hours",
    "Planned hours",
  ]
}

// The left sides were added up from example/records.csv, apart from the program.
test "everyone's signed hours are shown as her credited and unused hours together" {
  (row, signed) =
    each((0, 2055_00), (1, 1535_50), (2, 1816_00), (3, 1964_00), (4, 1065_00), (5, 805_00), (6, 0))
  line = lines_after("s{up.repeat(6)}{down.repeat(row)}\r")[3]
  figures = line.words().filter_map(word => hours.parse(word.replace(",", "")))
  expect figures.size == 3 and figures[0] == signed and figures[1] + figures[2] == signed
}

test "she's told what signatures would add" {
  expect shows(dev, "signed would add 36 to the credit")
    and rows_after(dev).has("Unsigned hours 40")
  expect not shows(carla, "would add")
}

test "work after the due date is credited, so a late finisher is complete" {
  class = example.with_records(["Dev Patel,2027-01-06,Volt,Inspections,36,yes"]).class()
  expect lines_after("{by_name("Dev")}\r", class)[2..4] == [
    "Complete · from 2025-06-02 to 2026-12-18",
    "2,000 signed hours = 2,000 credited + 0 unused",
  ]
}

test "the fullest screen for an apprentice fits in 80 by 24" {
  known = example.with_placements(elin_booked).class()
  var program = copy known.program
  program.requirements.push(Requirement { name: "Fire alarms", hours: 10_00 })
  class = Class.new(program, known.members.map(member => member.person), [], known.today)
  wanted = each(
    "would add 312.25",
    "Still needs",
    "open days",
    "No work could",
    "Residential",
    "Planned hours 143.32",
    "Offered by",
  )
  expect rows_after("{by_name("Elin")}\r", class).any(line => line.contains(wanted))
}
