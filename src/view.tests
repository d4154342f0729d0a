import ./apprentice { Apprentice }
import ./program { Kind, Program, Requirement }
import ./testing/browsing {
  carla, down, escape, frame_after, left, lines_after, render, right, selected_after,
}
import ./testing/example_files { elin_booked, example }

test "going back returns to the same row" {
  expect selected_after(down.repeat(2) + each("\r", right) + each(escape, left, "\x7f"))
    .starts_with("Carla Reyes")
}

test "going back from a requirement returns to its row" {
  expect selected_after("{carla}{down}\r{left}").starts_with("Commercial wiring")
}

test "any keys and clicks can be handled, on a screen of any size" (
  choices: List<u8>,
  size: (u8, u8),
) {
  class = example.with_placements(elin_booked).class()
  var app = App {}, session = ui.Session.new((Int(size.0), Int(size.1) % 60))
  _ = render(edit session, class, edit app)
  for choice in choices.first_items(40) {
    events = session.active_events()
    session.send_event(events[choice % events.size])
    _ = render(edit session, class, edit app)
    expect app.member_row < class.members.size
  }
}

test "long lists of names don't push the tables off the screen" {
  requirements = List.filled_by(90, at => Requirement { name: "Requirement {at}", hours: 9000_00 })
  kinds = List.filled_by(90, at => Kind { name: "Kind of work {at}", counts_toward: [0] })
  known = example.class()
  people = known.members.map(member => member.person)
  class = Class.new(Program { requirements, kinds }, people, [], known.today)
  expect lines_after("", class).count(line => line.contains("%")) == 7
  expect lines_after("\r\r", class).count(line => line.starts_with("202")) == 8
}

test "a name can't send codes to the terminal" {
  known = example.class()
  person = Apprentice { name: "Eve\x1b[2J\n", start: known.today, due: known.today }
  class = Class.new(known.program, [person], [], known.today)
  expect not frame_after(each("", "\r"), class).text().has('\x1b')
}
