// What the screens show when rows give an apprentice's other names.
import ../class { Class }
import ../testing/browsing {
  by_name, carla, dev, down, lines_after, rows_after, short_when_due, shows,
}
import ../testing/example_files { carla_booked, elin_booked, example, other_names, turkish_names }

// The keys that open Dev's record of that date, under Safety and code.
fn devs_record(date: Str, class: Class) -> Text {
  safety = "{by_name("Dev")}\r{down.repeat(4)}\r"
  rows = lines_after(safety, class).filter(line => line.starts_with("202"))
  row = rows.find_where(line => line.starts_with(date)) else panic("he has such a record")
  "{safety}{down.repeat(row)}\r"
}

test "other names change no figure, and the class still goes by each one's own name" {
  class =
    example.with_other_names(other_names.list() + [("Grace Liu", each("", "Aihua Liu"))]).class()
  expect class.members.map(member => member.progress)
    == example.class().members.map(member => member.progress)
  for keys in ["", "s", dev, "{dev}\r\r"] { expect lines_after(keys, class) == lines_after(keys) }
  expect lines_after("s", class)[6..13].last()?.starts_with("Grace Liu") == true
}

test "nobody's progress changes, whichever of her names each row of the example gives" (
  is_renamed: [Bool; 64],
) {
  plain = example.with_placements(carla_booked[..2]).with_placements(elin_booked)
  members = plain.class().members

  // Everyone also goes by her name with "Zz" before it, and the chosen rows of each file give that.
  names = members.map(it => (it.person.name, "Zz {it.person.name}"))
  var renamed = plain.with_other_names(names.map(pair => (pair.0[..], pair.1[..])))
  for file in ["records.csv", "placements.csv"] {
    var text = ""
    for at, line in plain.texts[file].lines() {
      text.add(if at > 0 and is_renamed[at] { "Zz {line}\n" } else { "{line}\n" })
    }

    renamed.texts[file] = text
  }

  expect renamed.class().members.map(member => member.progress)
    == members.map(member => member.progress)
}

test "a record under another of his names is credited, and says how it was logged" {
  cell = each("Devendra Patel; D. Patel", "; dev patel;Devendra Patel;;DEVENDRA PATEL; ")
  class = example.with_other_names([("Dev Patel", cell), ("Carla Reyes", "Carla Moreno")])
    .with_records(["devendra  PATEL,2026-12-11,Volt,Inspections,40,yes"])
    .class()
  for wanted in ["7 apprentices", "2 complete", "Dev Patel Complete"] {
    expect shows("", wanted, class)
  }

  expect shows("{by_name("Dev")}\r", "2,004 signed hours = 2,000 credited + 4 unused", class)

  renamed = devs_record("2026-12-11", class)
  expect shows(renamed, "Class › Dev Patel › ", class)
  expect lines_after(renamed, class)[8..11]
    == ["Source records.csv, line 53", "Logged as Devendra Patel", ""]

  own = devs_record("2026-12-04", class)
  expect shows(own, "Date 2026-12-04", class) and not shows(own, "Logged as", class)
}

test "signed and unsigned records under two other names both count as his" {
  rows = [
    "D. Patel,2026-12-10,Volt,Inspections,20,yes",
    "Devendra Patel,2026-12-11,Volt,Inspections,16,no",
  ]
  class = example.with_other_names(other_names).with_records(rows).class()
  expect lines_after("", class).has("Dev Patel Overdue 2026-12-18 99% Safety and code 16")
  expect shows(dev, "1,984 signed hours = 1,984 credited + 0 unused", class)
  expect rows_after(dev, class).has("Unsigned hours 56")
  expect shows(dev, "signed would add 16 to the credit", class)
  expect lines_after(devs_record("2026-12-10", class), class).has("Logged as D. Patel")
  expect lines_after(devs_record("2026-12-11", class), class).has("Logged as Devendra Patel")
}

test "a record under the capitals of a Turkish name is his, and is shown as the roster spells it" {
  (given, listed) = each(("DEV YILMAZ", "Dev Yılmaz"), ("ALİ PATEL", "Ali Patel"))
  class = example.with_other_names(turkish_names)
    .with_records(["{given},2026-12-11,Volt,Inspections,36,yes"])
    .class()
  expect shows("", "Dev Patel Complete", class)
  expect lines_after(devs_record("2026-12-11", class), class).has("Logged as {listed}")
}

test "a placement under another of her names counts in her forecast" {
  rows: [Str] = [carla_booked[0], "Carla Moreno,Volt,Inspections,2027-02-08,2027-03-14,200"]
  class = example.with_other_names(other_names).with_placements(rows).class()
  expect shows("", "Carla Reyes Needs placing", class)
  expect rows_after(carla, class).has("Planned hours 350")
  expect shows(carla, "Still needs 180 hours", class)
  expect shows(carla, "111 open days give 547.76 hours", class)
  expect short_when_due("Carla", class) == ["", "53.33", "", "", ""]
}
