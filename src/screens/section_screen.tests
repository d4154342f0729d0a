import ../program { Kind }
import ../testing/browsing {
  by_name, carla, dev, down, elin, frame_after, lines_after, shows, unsigned, unused,
}
import ../testing/example_files { example }
import ../testing/samples { ana, class_of_one, flexible, logged }

test "a requirement lists each qualifying record, and where its hours went" {
  keys = "{carla}\r"
  expect shows(keys, "Class › Carla Reyes › Residential wiring")
    and shows(keys, "600 of 600 hours · met")
  expect shows(keys, "House rough-in, Panel installs, Service calls (cap of 400 reached)")
  expect frame_after(keys).text().lines()[6..12] == [
    " Date       Employer       Work              Hours     Here Elsewhere   Unused",
    " 2026-03-13 Hearth Electr… House rough-in      380      380",
    " 2026-05-29 Hearth Electr… Service calls       260                260",
    " 2026-07-24 Hearth Electr… House rough-in      310      220                 90",
    " 2026-09-04 Hearth Electr… Service calls       230                 40      190",
    " 2026-11-13 Hearth Electr… Panel installs      280                280",
  ]
}

test "a short requirement gives its forecast, and marks unsigned records" {
  keys = "{elin}{down}{down}{down}\r"
  expect shows(keys, "110 of 300 hours · 190 short · at this pace, 77.15 short when due")
  expect shows(keys, "Service calls (cap of 400),") and shows(keys, "Motor starters 160 unsigned")
}

test "a requirement that no work qualifies for says so" {
  class = example.with_rows("requirements.csv", ["Fire alarms,10"]).class()
  expect shows("", "Ana Ito Behind 2027-03-31 99%", class)
  expect lines_after("{by_name("Ana")}\r{down.repeat(5)}\r", class)[2..4]
    == ["0 of 10 hours · 10 short · at this pace, 10 short when due", "No kind of work qualifies."]
}

test "unused hours are listed with their reasons" {
  keys = "{carla}{unused}\r"
  expect shows(keys, "346 signed hours aren't credited.")
  expect shows(
    keys,
    each("310 90 not needed", "230 190 not needed", "60 30 over the cap", "36 36 counts nowhere"),
  )
}

// Without the cap, Conduit would meet Wiring by itself, and leave all of Inspection for Safety.
test "hours that only their cap keeps from completing her aren't called not needed" {
  kinds: List<Kind> = [
    Kind { name: "Conduit", counts_toward: [0], cap: 5_00 },
    Kind { name: "Inspection", counts_toward: [0, 1] },
  ]
  person = ana([logged(20, 0, 10_00), logged(20, 1, 10_00)])
  class = class_of_one(Program { ..flexible, kinds }, person, today: 20)
  expect lines_after("\r{unused}\r", class).has("2026-01-20 Volt Conduit 10 5 over the cap")
  expect lines_after("\r{unused}\r\r", class).has("5 unused: the cap on this work is reached")
}

test "unsigned hours are listed" {
  expect shows("{dev}{unsigned}\r", "2026-12-18 Brightline Contracting Inspections 40")
  expect shows("{carla}{unsigned}\r\r", "There are no records here.")
}
