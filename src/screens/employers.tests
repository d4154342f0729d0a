import ../testing/browsing { carla, down, lines_after, selected_after, shows }
import ../testing/class_files { Files }
import ../testing/example_files { example }
import ../testing/samples { ana, class_of_one, flexible, logged }

test "a shortfall lists the employers that offered the work, with those that can't help last" {
  motor_controls = "{carla}{down}{down}"
  expect shows(
    motor_controls,
    "Offered by Cascade Controls, Delta Pump Works, Northside Trade School (cap reached)",
  )
  expect lines_after("{motor_controls}\r")[18..22] == [
    "Offered by Work Hours Latest",
    "Cascade Controls Motor starters 965.5 2026-12-18",
    "Delta Pump Works Motor starters 620 2025-03-14",
    "Northside Trade School Classroom lab (cap reached) 725 2026-09-18",
  ]
}

test "a shortfall of a hundredth is shown, with its employers" {
  class = class_of_one(flexible, ana([logged(20, 0, 19_99)]), today: 20)
  expect lines_after("", class).has("Ana Behind 2026-01-20 99% Safety 0.01")
  expect lines_after("\r{down}", class).has("Offered by Volt")
}

test "a shortfall that nobody has offered says so" {
  known = example.class()
  newcomers = known.members.map(member => member.person).filter(person => person.records.is_empty())
  lines = lines_after(each("\r", "\r\r"), Class.new(known.program, newcomers, [], known.today))
  expect lines.has("No signed record shows an employer offering this work.")
}

test "an employer whose work would help only by freeing other hours isn't listed" {
  kinds = ["Conduit,Wiring,", "Lab,Wiring;Safety,100"]
  files = Files(["Wiring,100", "Safety,100"], kinds, ["Al,2026-10-01,2027-06-30"])
    .with_records(["Al,2026-11-02,School,Lab,100,yes"])
    .with_past_records(["Zed,2025-11-03,Volt,Conduit,50,yes"])
  class = files.class()
  expect shows("", "Al Needs placing", class)
  expect lines_after("\r{down}", class).has("Offered by School (cap reached)")
  expect not shows("\r{down}{each("", "\r")}", "Volt", class)

  placed = files.with_placements(["Al,Volt,Conduit,2027-02-01,2027-02-28,100"])
  expect shows("", "Al On track", placed.class())
}

test "a requirement that's met lists no employers" {
  expect not shows(carla + each("", "\r"), "Offered by")
}

test "e and r move between the employers and the records" {
  keys = "{carla}{down}{down}\re{down}"
  expect selected_after("{keys}\r").starts_with("Delta Pump Works")
  expect shows("{keys}r\r", "› Record")
}

test "every employer can be reached, when they don't all fit" {
  records = List.filled_by(12, firm => logged(20, 0, 1_00, employer: "Firm {firm}"))
  class = class_of_one(flexible, ana(records), today: 20)
  at = each(0..12)
  expect lines_after("\r{down}\re{down.repeat(at)}", class)
    .any(line => line.starts_with("Firm {at} Inspection 1 2026-01-20"))
}
