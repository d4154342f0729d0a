import ../testing/browsing {
  carla, dev, down, end, left, lines_after, selected_after, shows, unsigned, unused,
}
import ../testing/samples { ana, class_of_one, flexible, logged }

test "a record shows where each of its hours went" {
  keys = "{carla}\r{down}{down}{down}\r"
  expect lines_after(keys)[2..13] == [
    "Date 2026-09-04",
    "Employer Hearth Electric",
    "Work Service calls",
    "Qualifies for Residential wiring, Troubleshooting",
    "Cap 400 hours of this work in all",
    "Hours 230",
    "Signed yes",
    "Source records.csv, line 31",
    "",
    "40 credited to Troubleshooting",
    "190 unused: all that this work qualifies for is met",
  ]
  expect selected_after(keys + left).starts_with("2026-09-04")
}

test "a record that's split shows every part, down to a hundredth" {
  class = class_of_one(flexible, ana([logged(20, 0, 20_01)]), today: 20)
  expect lines_after("\r\r\r", class)[10..14] == [
    "10 credited to Wiring",
    "10 credited to Safety",
    "0.01 unused: all that this work qualifies for is met",
    "",
  ]
  expect lines_after("\r{unused}\r", class).has("2026-01-20 Volt Inspection 20.01 0.01 not needed")
}

test "an unsigned record is credited nowhere" {
  expect shows("{dev}{unsigned}\r\r", "40 not credited: the record isn't signed")
  expect not shows("{dev}{unsigned}\r\r", "credited to")
}

test "a record of work that counts nowhere says so" {
  lines = lines_after("{carla}{unused}\r{end}\r")
  expect lines.has(
    each(
      "Date 2026-11-20",
      "Qualifies for nothing",
      "Source records.csv, line 43",
      "36 unused: this work qualifies for no requirement",
    )
  )
}
