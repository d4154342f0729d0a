import ../hours { Hours }
import ../program { Requirement }
import ../testing/browsing { down, frame_after, lines_after, render, selected_after, shows }
import ../testing/example_files { example }
import ../testing/samples { ana, capped_program, class_of_one }

// What the class's table has for someone under "Hours short when due".
fn shortfall_cell(name: Str, class: Class, width: Size) -> Text {
  lines = frame_after("", class, width).text().lines()
  row = lines.first_where(line => line.starts_with(" {name}")) else panic("she's in the class")
  (row.cut('%').1 else panic("each row has a percentage")).trim()
}

// None has a digit, and some don't take one column for each character.
const name_pieces: [Str] = ["a", "Wiring", " and ", ", ", "\u{96fb}", "e\u{301}", "\t", "\n"]

data Need { pieces: [u8; 12], length: u8, hours: Hours }

fn Need.name(self) -> Text {
  "R{@pieces[..@length % 13].map(piece => name_pieces[piece % name_pieces.size]).join("")}z"
}

test "the class is listed by urgency, with what each will lack" {
  expect lines_after("")[2..13] == [
    "7 apprentices · 1 overdue · 1 behind · 1 needs placing · 1 not started",
    "2 on track · 1 complete",
    "",
    "Apprentice Standing Due Done Hours short when due",
    "Dev Patel Overdue 2026-12-18 98% Safety and code 36",
    "Elin Berg Behind 2027-06-30 53% Safety and code 200 …",
    "Carla Reyes Needs placing 2027-06-30 73% Safety and code 200 …",
    "Grace Liu Not started 2028-07-28 0%",
    "Ben Okafor On track 2027-06-30 76%",
    "Femi Adeyemi On track 2027-12-17 40%",
    "Ana Ito Complete 2027-03-31 100%",
  ]
}

test "a class with nobody in it says so" {
  empty = Class.new(example.class().program, [], [], example.class().today)
  expect lines_after("s\r", empty).has("There are no apprentices in apprentices.csv.")
}

test "all six counts are shown whole, however wide the screen and large the class" {
  known = example.class()
  copies = each(1, 150)
  people = known.members.flat_map(member => List.filled(copies, member.person))
  class = Class.new(known.program, people, [], known.today)
  for width in 80..120 {
    screen = frame_after("", class, width).text()
    for standing in ["overdue", "behind", "needs placing", "not started", "complete"] {
      expect screen.contains(" {copies} {standing}")
    }

    expect screen.contains(" {2 * copies} on track")
  }
}

test "s changes the order, and keeps the selection" {
  expect lines_after("s")[6].starts_with("Ana Ito")
  expect selected_after(down.repeat(2) + each("s", "ss")).starts_with("Carla Reyes")
}

test "the selected apprentice's shortfalls are given in full" {
  expect shows(
    down.repeat(2),
    "Carla Reyes will be short of these hours: Safety and code 200, Motor controls 150.",
  )
}

test "someone who is on track is told when she'll be done, and isn't short when due" {
  ben = down.repeat(4)
  expect shows(ben, "At this pace, Ben Okafor will meet every requirement by 2027-06-30.")
  expect shows("{ben}\r{down.repeat(4)}\r", "short · at this pace, met when due")
}

test "the class's table leaves out a shortfall that doesn't fit whole" {
  class = example.class()
  expect shortfall_cell("Carla", class, 90) == "Safety and code 200 …"
  expect shortfall_cell("Carla", class, 96) == "Safety and code 200, Motor controls 150"
  expect shortfall_cell("Elin", class, 96) == "Safety and code 200 …"
  expect shortfall_cell("Dev", class, each(90, 96)) == "Safety and code 36"
}

test "the largest shortfall has its name shortened, and never its figure" {
  (was, now) = ("Safety and code", "Safety rules and wiring code")
  class = example.replacing("requirements.csv", was, now).replacing("kinds.csv", was, now).class()
  expect shortfall_cell("Dev", class, 80) == "Safety rules and wiring code 36"
  expect shortfall_cell(each("Carla", "Elin"), class, 80) == "Safety rules and wiring … 200 …"
}

test "the class's table has the largest shortfall's figure, and then as many others as fit" (
  needs: [Need; 4],
  extra_width: u8,
) {
  width = 80 + Size(extra_width)
  program = capped_program(needs.map(need => Requirement { name: need.name(), hours: need.hours }))
  class = class_of_one(program, ana(), today: 21)
  cell = shortfall_cell("Ana", class, width)
  short = needs.filter(need => need.hours > 0).sorted_by(need => -need.hours)
  figures = cell.words().filter_map(word => hours.parse(word.replace(",", "")))
  expect figures == short.first_items(max(figures.size, 1)).map(need => need.hours)
  expect cell.ends_with("…") == (figures.size < short.size)

  // What the first so many would take if nothing were shortened.
  widths = List.filled_by(short.size + 1, count => {
    listed = short[..count].map(need => "{need.name()} {hours.show(need.hours)}").join(", ")
    tui.display_width(listed) + if count < short.size { 2 } else { 0 }
  })

  // The cell ends at the column for the scroll bar, which is inside the margin.
  headings = frame_after("", class, width).text().lines()[4]
  room = width - 2 - (headings.find_bytes("Hours short") else panic("it's a heading"))
  expect figures.size == short.size or widths[figures.size + 1] > room
  if widths[figures.size] <= room {
    expect tui.display_width(cell) == widths[figures.size]
      and not cell.trim_suffix("…").contains("…")
  } else {
    expect figures.size == 1 and cell.starts_with("R")
  }
}

test "the shortfalls are fitted again after a resize, and a click on them selects their row" {
  class = example.class()
  var app = App {}, session = ui.Session.new((80, 24))
  for width in [80, 120, 90, 80] {
    session.resize((width, 24))
    expect render(edit session, class, edit app).text() == frame_after("", class, width).text()
  }

  session.send_keys("\x1b[<0;55;9M\x1b[<0;55;9m")
  selected = ui.highlighted_text(render(edit session, class, edit app))
  expect selected.contains("Carla Reyes") and selected.contains("Safety and code 200 …")
}
