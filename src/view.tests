import ./apprentice { Apprentice, Placement, Record }
import ./hours { Hours }
import ./program { Kind, Program, Requirement }
import ./testing/browsing {
  by_name, carla, dev, down, escape, frame_after, left, lines_after, render, right, rows_after,
  selected_after, short_when_due, shows,
}
import ./testing/example_files {
  ben_on_leave, carla_booked, elin_booked, example, other_names, turkish_names,
}
import ./testing/samples { ana, booked, capped_program, class_of_one, day, logged }

test "going back returns to the same row" {
  expect selected_after(down.repeat(2) + each("\r", right) + each(escape, left, "\x7f"))
    .starts_with("Carla Reyes")
}

test "any keys and clicks can be handled, on a screen of any size" (
  choices: List<u8>,
  size: (u8, u8),
) {
  class = example.with_placements(elin_booked).class()
  var app = App {}, session = ui.Session.new((Int(size.0), Int(size.1) % 60))
  _ = render(edit session, class, edit app)
  for choice in choices.first_items(40) {
    events = session.active_events()
    session.send_event(events[choice % events.size])
    _ = render(edit session, class, edit app)
    expect app.member_row < class.members.size
  }
}

test "long lists of names don't push the tables off the screen" {
  requirements = List.filled_by(90, at => Requirement { name: "Requirement {at}", hours: 9000_00 })
  kinds = List.filled_by(90, at => Kind { name: "Kind of work {at}", counts_toward: [0] })
  known = example.class()
  people = known.members.map(member => member.person)
  class = Class.new(Program { requirements, kinds }, people, [], known.today)
  expect lines_after("", class).count(line => line.contains("%")) == 7
  expect lines_after("\r\r", class).count(line => line.starts_with("202")) == 8
}

test "a name can't send codes to the terminal" {
  known = example.class()
  person = Apprentice { name: "Eve\x1b[2J\n", start: known.today, due: known.today }
  class = Class.new(known.program, [person], [], known.today)
  expect not frame_after(each("", "\r"), class).text().has('\x1b')
}

test "going back from a requirement returns to its row" {
  expect selected_after("{carla}{down}\r{left}").starts_with("Commercial wiring")
}

// Every name is too long for the screen. Ana has a signed and an unsigned record of each amount,
// and `past_rows` placements of each. Earlier classes did `past_rows` times the first at her
// employer.
fn expect_whole_figures(required: [Hours; 2], amounts: [Hours; 2], past_rows: u8, width: Size) {
  name = "Long name ".repeat(30)
  program = Program {
    requirements: required.map(amount => Requirement { name, hours: amount }),
    kinds: [Kind { name, counts_toward: [0, 1] }],
  }

  records = amounts.flat_map(
    amount => [true, false].map(is_signed => logged(1, 0, amount, is_signed, name))
  )
  placements = amounts.flat_map(amount => List.filled(past_rows, Placement {
    ..booked(2, 2, 0, amount),
    employer: name,
  }))

  person = Apprentice { ..ana(records, placements), name, due: day(2) }
  class = class_of_one(program, person, today: 1, past: List.filled(past_rows, records[0]))

  for row in 0..5 {
    for keys in ["", "\r"] {
      screen = frame_after("\r{down.repeat(row)}{keys}", class, width).text()
      expect screen.words().filter(word => word[0].is_digit() and word.ends_with("…")) == []
    }
  }

  if class.members[0].progress.now.lacking[1] > 0 and class.leads[1].first() is some(lead) {
    expect frame_after("\r{down}\r", class, width)
      .text()
      .contains(" {hours.show(lead.hours)} {lead.latest}")
  }
}

test "no table cuts a figure or a date short, at 80 columns and up" (
  required: [Hours; 2],
  amounts: [Hours; 2],
  past_rows: u8,
  extra_width: u8,
) {
  expect_whole_figures(required, amounts, past_rows, 80 + Size(extra_width))
}

test "the longest figures fit in 80 columns, even beside a larger one that's shorter" {
  round: Hours = each(100_000_00, 1_000_000_00)
  long = Hours(round - 1)
  required: [Hours; 2] = each([long, round], [round, long], [1, long], [1, 1])
  expect_whole_figures(required, each([long, round], [long, 0], [1, 1]), 255, 80)
}

test "planned hours count toward what she'll be short when due" {
  expect short_when_due("Carla", example.class()) == ["", "", "150", "", "200"]
  expect short_when_due("Carla", example.with_placements(carla_booked[..2]).class())
    == ["", "53.33", "", "", ""]
  expect short_when_due("Elin", example.with_placements(elin_booked).class())
    == ["32.92", "118.4", "", "32.34", "200"]

  class = example.with_placements(carla_booked).class()
  expect shows("", "Carla Reyes On track", class)
  expect shows(
    by_name("Carla"),
    "As booked and at this pace, Carla Reyes will meet every requirement",
    class,
  )
  expect rows_after("{by_name("Carla")}\r", class).has("Planned hours 410")
}

test "time off can put someone behind" {
  class = example.with_placements(ben_on_leave).class()
  expect shows("", "Ben Okafor Behind", class)
  expect short_when_due("Ben", class) == ["", "", "", "10.02", "200"]
}

test "placements change nothing that she has now, and no list of employers" {
  class = example.with_placements(carla_booked[..each(2, 3)]).class()
  expect lines_after("", class).any(line => line.starts_with("Carla") and line.contains(" 73%"))
  keys = "{by_name("Carla")}\r"
  expect shows(keys, "1,816 signed hours = 1,470 credited + 346 unused", class)

  safety = "{keys}{down.repeat(4)}"
  expect shows("{safety}\r", "200 short · as booked and at this pace, met when due", class)
  expect not shows(safety + each("", "\r"), "Volt", class)
  expect class.leads == example.class().leads
}

test "someone not started is shown what she'll be short of only if she has a placement" {
  grace = by_name("Grace")
  expect short_when_due("Grace", example.class()) == ["", "", "", "", ""]
  expect lines_after(grace).has("Grace Liu starts on 2027-02-01.")

  class =
    example.with_placements(["Grace Liu,Volt,Panel installs,2027-02-01,2027-07-31,1000"]).class()
  expect short_when_due("Grace", class) == ["", "200", "300", "300", "200"]
  expect shows(
    grace,
    "Grace Liu starts on 2027-02-01. As booked, Grace Liu will be short of these hours: Motor controls 300, Troubleshooting 300, Commercial wiring 200, Safety and code 200.",
    class,
  )
  expect shows("{grace}\r{down}\r", "600 short · as booked, 200 short when due", class)
}

test "one more day of work that's over its cap turns needing placing into being behind" {
  (last_day, standing) = each(("14", "Needs placing"), ("15", "Behind"))
  row = "Carla Reyes,Northside Trade School,Classroom lab,2027-01-08,2027-03-{last_day},350"
  expect shows("", "Carla Reyes {standing} 2027", example.with_placements([row]).class())
}

test "someone who is booked for part of what she lacks can still need placing, or be behind" {
  expect shows("", "Carla Reyes Needs placing", example.with_placements(carla_booked[..2]).class())
  expect shows("", "Elin Berg Behind", example.with_placements(elin_booked).class())
}

fn expect_leeway(name: Str, placements: [Str], needed: Str, days: Size, given: Str) {
  lines = lines_after("{by_name(name)}\r", example.with_placements(placements).class())
  expect lines.filter(line => line.starts_with("Still") or line.contains("open day")) == [
    "Still needs {needed} hours, after signed and planned hours.",
    "{days} open days give {given} hours at the overall pace so far.",
  ]
}

test "her screen says what she still needs, and what her open days give" {
  expect_leeway("Carla", [], "530", 174, "858.65")
  expect_leeway("Carla", carla_booked[..2], "180", 111, "547.76")
  expect_leeway("Carla", carla_booked, "120", 111, "547.76")
  expect_leeway("Elin", [], "935", 174, "503.55")
  expect_leeway("Elin", elin_booked, "791.68", 141, "408.05")
  expect_leeway("Ben", ben_on_leave, "464.5", 61, "254.52")
}

test "planned hours over a cap take her days, and leave what she still needs" {
  (last_day, days, given) = each(("14", 108, "532.95"), ("15", 107, "528.02"))
  row = "Carla Reyes,Northside Trade School,Classroom lab,2027-01-08,2027-03-{last_day},350"
  expect_leeway("Carla", [row], "530", days, given)
  expect rows_after("{by_name("Carla")}\r", example.with_placements([row]).class())
    .has("Planned hours 350")
}

test "those figures aren't shown to someone complete, overdue or not started" {
  expect not shows("{by_name(each("Ana", "Dev", "Grace"))}\r", each("Still needs", "open day"))
}

test "other names change no figure, and the class still goes by each one's own name" {
  class =
    example.with_other_names(other_names.list() + [("Grace Liu", each("", "Aihua Liu"))]).class()
  expect class.members.map(member => member.progress)
    == example.class().members.map(member => member.progress)
  for keys in ["", "s", dev, "{dev}\r\r"] { expect lines_after(keys, class) == lines_after(keys) }
  expect lines_after("s", class)[6..13].last()?.starts_with("Grace Liu") == true
}

// The keys that open Dev's record of that date, under Safety and code.
fn devs_record(date: Str, class: Class) -> Text {
  safety = "{by_name("Dev")}\r{down.repeat(4)}\r"
  rows = lines_after(safety, class).filter(line => line.starts_with("202"))
  row = rows.find_where(line => line.starts_with(date)) else panic("he has such a record")
  "{safety}{down.repeat(row)}\r"
}

test "a record under another of his names is credited, and says how it was logged" {
  cell = each("Devendra Patel; D. Patel", "; dev patel;Devendra Patel;;DEVENDRA PATEL; ")
  class = example.with_other_names([("Dev Patel", cell), ("Carla Reyes", "Carla Moreno")])
    .with_records(["devendra  PATEL,2026-12-11,Volt,Inspections,40,yes"])
    .class()
  for wanted in ["7 apprentices", "2 complete", "Dev Patel Complete"] {
    expect shows("", wanted, class)
  }

  expect shows("{by_name("Dev")}\r", "2,004 signed hours = 2,000 credited + 4 unused", class)

  renamed = devs_record("2026-12-11", class)
  expect shows(renamed, "Class › Dev Patel › ", class)
  expect lines_after(renamed, class)[8..11]
    == ["Source records.csv, line 53", "Logged as Devendra Patel", ""]

  own = devs_record("2026-12-04", class)
  expect shows(own, "Date 2026-12-04", class) and not shows(own, "Logged as", class)
}

test "signed and unsigned records under two other names both count as his" {
  rows = [
    "D. Patel,2026-12-10,Volt,Inspections,20,yes",
    "Devendra Patel,2026-12-11,Volt,Inspections,16,no",
  ]
  class = example.with_other_names(other_names).with_records(rows).class()
  expect lines_after("", class).has("Dev Patel Overdue 2026-12-18 99% Safety and code 16")
  expect shows(dev, "1,984 signed hours = 1,984 credited + 0 unused", class)
  expect rows_after(dev, class).has("Unsigned hours 56")
  expect shows(dev, "signed would add 16 to the credit", class)
  expect lines_after(devs_record("2026-12-10", class), class).has("Logged as D. Patel")
  expect lines_after(devs_record("2026-12-11", class), class).has("Logged as Devendra Patel")
}

test "a placement under another of her names counts in her forecast" {
  rows: [Str] = [carla_booked[0], "Carla Moreno,Volt,Inspections,2027-02-08,2027-03-14,200"]
  class = example.with_other_names(other_names).with_placements(rows).class()
  expect shows("", "Carla Reyes Needs placing", class)
  expect rows_after(carla, class).has("Planned hours 350")
  expect shows(carla, "Still needs 180 hours", class)
  expect shows(carla, "111 open days give 547.76 hours", class)
  expect short_when_due("Carla", class) == ["", "53.33", "", "", ""]
}

test "nobody's progress changes, whichever of her names each row of the example gives" (
  is_renamed: [Bool; 64],
) {
  plain = example.with_placements(carla_booked[..2]).with_placements(elin_booked)
  members = plain.class().members

  // Everyone also goes by her name with "Zz" before it, and the chosen rows of each file give that.
  names = members.map(it => (it.person.name, "Zz {it.person.name}"))
  var renamed = plain.with_other_names(names.map(pair => (pair.0[..], pair.1[..])))
  for file in ["records.csv", "placements.csv"] {
    var text = ""
    for at, line in plain.texts[file].lines() {
      text.add(if at > 0 and is_renamed[at] { "Zz {line}\n" } else { "{line}\n" })
    }

    renamed.texts[file] = text
  }

  expect renamed.class().members.map(member => member.progress)
    == members.map(member => member.progress)
}

// As the names grow, they push a figure across the end of each cell and paragraph.
test "at 80 columns and up, no screen that lists shortfalls or caps shows part of a figure" {
  keys = each("", "\r", "\r\r")
  name = "R".repeat(each(1..40))
  program = capped_program(List.filled(24, Requirement { name, hours: 555_555_55 }))
  class = class_of_one(program, ana(), today: 21)
  for width in [80, 81, 96] {
    screen = frame_after(keys, class, width).text()
    expect screen.contains("555,555.55")
    expect screen.replace("555,555.55", "").words().filter(word => word.has('5')) == []
  }
}

test "a paragraph that's cut short doesn't end in part of a figure, or seem to" {
  name = "R".repeat(each(1..40))
  program = capped_program(List.filled(24, Requirement { name, hours: 555_555_55 }))

  // With these, she has reached every cap.
  records = List.filled_by(24, kind => logged(20, kind, 555_555_55))
  class = class_of_one(program, ana(records), today: 21)
  for keys in ["", "\r\r"] {
    for width in [80, 81, 96] {
      cut = frame_after(keys, class, width).text().split_text("…")
      expect cut.size > 1 and cut.filter(before => before.ends_with("5")) == []
    }
  }
}

test "time off may begin on the day after her work ends" {
  rows = carla_booked.list() + ["Carla Reyes,On leave,Shop cleanup,2027-03-15,2027-03-21,0"]
  class = example.with_placements(rows).class()
  expect shows("", "Carla Reyes Needs placing", class)
  expect rows_after(carla, class).has("Planned hours 410")
  expect_leeway("Carla", rows, "120", 104, "513.21")
  expect short_when_due("Carla", class) == ["", "1.31", "", "", ""]
}

test "a record under the capitals of a Turkish name is his, and is shown as the roster spells it" {
  (given, listed) = each(("DEV YILMAZ", "Dev Yılmaz"), ("ALİ PATEL", "Ali Patel"))
  class = example.with_other_names(turkish_names)
    .with_records(["{given},2026-12-11,Volt,Inspections,36,yes"])
    .class()
  expect shows("", "Dev Patel Complete", class)
  expect lines_after(devs_record("2026-12-11", class), class).has("Logged as {listed}")
}
