import ./testing/samples { booked, day }

type Soon = Int where 0 <= it <= 20

test "only the days after today and through the due date count, rounded down for the row" {
  (today, due, expected) = each(
    (10, 13, 100),
    (11, 13, 66),
    (12, 99, 33),
    (13, 99, 0),
    (0, 11, 33),
    (0, 10, 0),
    (12, 11, 0),
  )
  expect planned_hours(booked(11, 13, 0, 100), day(today), day(due)) == expected
}

test "the most hours over thousands of years don't overflow" {
  expect planned_hours(booked(1, 2_000_000, 0, 1_000_000_00), day(1), day(2_900_000)) == 999_999_50
}

test "open days are those left when each placement's are crossed off" (
  spans: List<(Soon, Soon)>,
  start: Soon,
  due: Soon,
  today: Soon,
) {
  placements = spans.map(((from, more)) => booked(from, from + more % 6, 0, 0))
  person = Apprentice { name: "Ana", start: day(start), due: day(due), placements }
  left = day(0).through(day(30)).filter(it => it > day(today) and person.start <= it <= person.due)
  expect open_days(person, day(today))
    == left.count(it => not placements.any(placement => placement.from <= it <= placement.to))
}
