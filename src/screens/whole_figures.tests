// At 80 columns and up, no screen shows a figure of hours in part.
import ../apprentice { Apprentice, Placement }
import ../hours { Hours }
import ../program { Kind, Program, Requirement }
import ../testing/browsing { down, frame_after }
import ../testing/samples { ana, booked, capped_program, class_of_one, day, logged }

// Every name is too long for the screen. Ana has a signed and an unsigned record of each amount,
// and `past_rows` placements of each. Earlier classes did `past_rows` times the first at her
// employer.
fn expect_whole_figures(required: [Hours; 2], amounts: [Hours; 2], past_rows: u8, width: Size) {
  name = "Long name ".repeat(30)
  program = Program {
    requirements: required.map(amount => Requirement { name, hours: amount }),
    kinds: [Kind { name, counts_toward: [0, 1] }],
  }

  records = amounts.flat_map(
    amount => [true, false].map(is_signed => logged(1, 0, amount, is_signed, name))
  )
  placements = amounts.flat_map(amount => List.filled(past_rows, Placement {
    ..booked(2, 2, 0, amount),
    employer: name,
  }))

  person = Apprentice { ..ana(records, placements), name, due: day(2) }
  class = class_of_one(program, person, today: 1, past: List.filled(past_rows, records[0]))

  for row in 0..5 {
    for keys in ["", "\r"] {
      screen = frame_after("\r{down.repeat(row)}{keys}", class, width).text()
      expect screen.words().filter(word => word[0].is_digit() and word.ends_with("…")) == []
    }
  }

  if class.members[0].progress.now.lacking[1] > 0 and class.leads[1].first() is some(lead) {
    expect frame_after("\r{down}\r", class, width)
      .text()
      .contains(" {hours.show(lead.hours)} {lead.latest}")
  }
}

test "no table cuts a figure or a date short, at 80 columns and up" (
  required: [Hours; 2],
  amounts: [Hours; 2],
  past_rows: u8,
  extra_width: u8,
) {
  expect_whole_figures(required, amounts, past_rows, 80 + Size(extra_width))
}

test "the longest figures fit in 80 columns, even beside a larger one that's shorter" {
  round: Hours = each(100_000_00, 1_000_000_00)
  long = Hours(round - 1)
  required: [Hours; 2] = each([long, round], [round, long], [1, long], [1, 1])
  expect_whole_figures(required, each([long, round], [long, 0], [1, 1]), 255, 80)
}

// As the names grow, they push a figure across the end of each cell and paragraph.
test "at 80 columns and up, no screen that lists shortfalls or caps shows part of a figure" {
  keys = each("", "\r", "\r\r")
  name = "R".repeat(each(1..40))
  program = capped_program(List.filled(24, Requirement { name, hours: 555_555_55 }))
  class = class_of_one(program, ana(), today: 21)
  for width in [80, 81, 96] {
    screen = frame_after(keys, class, width).text()
    expect screen.contains("555,555.55")
    expect screen.replace("555,555.55", "").words().filter(word => word.has('5')) == []
  }
}

test "a paragraph that's cut short doesn't end in part of a figure, or seem to" {
  name = "R".repeat(each(1..40))
  program = capped_program(List.filled(24, Requirement { name, hours: 555_555_55 }))

  // With these, she has reached every cap.
  records = List.filled_by(24, kind => logged(20, kind, 555_555_55))
  class = class_of_one(program, ana(records), today: 21)
  for keys in ["", "\r\r"] {
    for width in [80, 81, 96] {
      cut = frame_after(keys, class, width).text().split_text("…")
      expect cut.size > 1 and cut.filter(before => before.ends_with("5")) == []
    }
  }
}
