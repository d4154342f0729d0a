// What the screens make of the example's forecasts, with and without placements.
import ../testing/browsing { by_name, carla, down, lines_after, rows_after, short_when_due, shows }
import ../testing/class_files { Files }
import ../testing/example_files { ben_on_leave, carla_booked, elin_booked, example }

fn expect_leeway(name: Str, placements: [Str], needed: Str, days: Size, given: Str) {
  lines = lines_after("{by_name(name)}\r", example.with_placements(placements).class())
  expect lines.filter(line => line.starts_with("Still") or line.contains("open day")) == [
    "Still needs {needed} hours, after signed and planned hours.",
    "{days} open days give {given} hours at the overall pace so far.",
  ]
}

test "her screen says what she still needs, and what her open days give" {
  expect_leeway("Carla", [], "530", 174, "858.65")
  expect_leeway("Carla", carla_booked[..2], "180", 111, "547.76")
  expect_leeway("Carla", carla_booked, "120", 111, "547.76")
  expect_leeway("Elin", [], "935", 174, "503.55")
  expect_leeway("Elin", elin_booked, "791.68", 141, "408.05")
  expect_leeway("Ben", ben_on_leave, "464.5", 61, "254.52")
}

test "those figures aren't shown to someone complete, overdue or not started" {
  expect not shows("{by_name(each("Ana", "Dev", "Grace"))}\r", each("Still needs", "open day"))
}

test "someone exactly on pace can miss by a hundredth, since each kind is rounded down" {
  files = Files(["All,400"], ["A,All,", "B,All,"], ["Al,2026-10-10,2027-02-06"])
  records = ["Al,2026-11-02,Volt,A,100,yes", "Al,2026-12-02,Volt,B,200,yes"]
  class = files.with_records(records).class()
  expect lines_after("", class).has("Al Needs placing 2027-02-06 75% All 0.01")
  expect shows("\r", each("Still needs 100 hours", "30 open days give 100 hours"), class)
}

test "planned hours count toward what she'll be short when due" {
  expect short_when_due("Carla", example.class()) == ["", "", "150", "", "200"]
  expect short_when_due("Carla", example.with_placements(carla_booked[..2]).class())
    == ["", "53.33", "", "", ""]
  expect short_when_due("Elin", example.with_placements(elin_booked).class())
    == ["32.92", "118.4", "", "32.34", "200"]

  class = example.with_placements(carla_booked).class()
  expect shows("", "Carla Reyes On track", class)
  expect shows(
    by_name("Carla"),
    "As booked and at this pace, Carla Reyes will meet every requirement",
    class,
  )
  expect rows_after("{by_name("Carla")}\r", class).has("Planned hours 410")
}

test "someone who is booked for part of what she lacks can still need placing, or be behind" {
  expect shows("", "Carla Reyes Needs placing", example.with_placements(carla_booked[..2]).class())
  expect shows("", "Elin Berg Behind", example.with_placements(elin_booked).class())
}

test "a placement's days through today count for nothing until they're signed" {
  files = example.with_placements([
    "Carla Reyes,Delta Pump Works,Motor starters,2027-01-11,2027-02-07,150",
    "Carla Reyes,Volt,Inspections,2027-02-08,2027-03-14,200",
    "Carla Reyes,Volt,Conduit,2027-03-15,2027-04-30,250",
  ])
  keys = "{by_name("Carla")}\r"
  for (today, standing, planned_hours, short) in [
    ("2027-01-10", "On track", "600", ""),
    ("2027-01-11", "Needs placing", "594.64", "5.36"),
    ("2027-02-07", "Needs placing", "450", "150"),
  ] {
    class = files.class(today)
    expect shows("", "Carla Reyes {standing}", class)
    expect rows_after(keys, class).has("Planned hours {planned_hours}")
    expect short_when_due("Carla", class) == ["", "", short, "", ""]
  }

  record = "Carla Reyes,2027-02-07,Delta Pump Works,Motor starters,150,yes"
  signed = files.with_records([record]).class("2027-02-07")
  expect shows("", "Carla Reyes On track", signed)
  expect shows(keys, "1,966 signed hours = 1,620 credited + 346 unused", signed)
}

test "someone not started is shown what she'll be short of only if she has a placement" {
  grace = by_name("Grace")
  expect short_when_due("Grace", example.class()) == ["", "", "", "", ""]
  expect lines_after(grace).has("Grace Liu starts on 2027-02-01.")

  class =
    example.with_placements(["Grace Liu,Volt,Panel installs,2027-02-01,2027-07-31,1000"]).class()
  expect short_when_due("Grace", class) == ["", "200", "300", "300", "200"]
  expect shows(
    grace,
    "Grace Liu starts on 2027-02-01. As booked, Grace Liu will be short of these hours: Motor controls 300, Troubleshooting 300, Commercial wiring 200, Safety and code 200.",
    class,
  )
  expect shows("{grace}\r{down}\r", "600 short · as booked, 200 short when due", class)
}

test "placements change nothing that she has now, and no list of employers" {
  class = example.with_placements(carla_booked[..each(2, 3)]).class()
  expect lines_after("", class).any(line => line.starts_with("Carla") and line.contains(" 73%"))
  keys = "{by_name("Carla")}\r"
  expect shows(keys, "1,816 signed hours = 1,470 credited + 346 unused", class)

  safety = "{keys}{down.repeat(4)}"
  expect shows("{safety}\r", "200 short · as booked and at this pace, met when due", class)
  expect not shows(safety + each("", "\r"), "Volt", class)
  expect class.leads == example.class().leads
}

test "one more day of work that's over its cap turns needing placing into being behind" {
  (last_day, standing) = each(("14", "Needs placing"), ("15", "Behind"))
  row = "Carla Reyes,Northside Trade School,Classroom lab,2027-01-08,2027-03-{last_day},350"
  expect shows("", "Carla Reyes {standing} 2027", example.with_placements([row]).class())
}

test "planned hours over a cap take her days, and leave what she still needs" {
  (last_day, days, given) = each(("14", 108, "532.95"), ("15", 107, "528.02"))
  row = "Carla Reyes,Northside Trade School,Classroom lab,2027-01-08,2027-03-{last_day},350"
  expect_leeway("Carla", [row], "530", days, given)
  expect rows_after("{by_name("Carla")}\r", example.with_placements([row]).class())
    .has("Planned hours 350")
}

test "time off can put someone behind" {
  class = example.with_placements(ben_on_leave).class()
  expect shows("", "Ben Okafor Behind", class)
  expect short_when_due("Ben", class) == ["", "", "", "10.02", "200"]
}

test "time off may begin on the day after her work ends" {
  rows = carla_booked.list() + ["Carla Reyes,On leave,Shop cleanup,2027-03-15,2027-03-21,0"]
  class = example.with_placements(rows).class()
  expect shows("", "Carla Reyes Needs placing", class)
  expect rows_after(carla, class).has("Planned hours 410")
  expect_leeway("Carla", rows, "120", 104, "513.21")
  expect short_when_due("Carla", class) == ["", "1.31", "", "", ""]
}

test "days that two rows of time off share are taken from his open days once" {
  rows: [Str] = [
    "Ben Okafor,On leave,Conduit,2027-02-01,2027-02-10,0",
    "Ben Okafor,On leave,Shop cleanup,2027-02-06,2027-02-15,0",
  ]
  class = example.with_placements(rows).class()
  expect shows("", "Ben Okafor On track", class)
  expect rows_after("{by_name("Ben")}\r", class).has("Planned hours")
  expect_leeway("Ben", rows, "464.5", 159, "663.43")
}
