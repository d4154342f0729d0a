// A slow model of the forecast that README.md describes. It goes through the days one by one, and
// tries every choice of work. It shares only `allocate` with the code.
import random
import time { Date }
import ./apprentice { Apprentice }
import ./program { Kind, Requirement }
import ./progress { Standing }
import ./testing/samples { booked, day, logged, signed }

fn draw_program(edit rng: random.Rng) -> Program {
  Program {
    requirements: List.filled_by(3, _ => Requirement { name: "", hours: 1 + rng.below(5) }),
    kinds: List.filled_by(3, kind => Kind {
      name: "",
      counts_toward: Set.of([Size((kind + rng.below(9) / 8) % 3), Size(rng.below(3))]).keys(),
      cap: if rng.below(2) == 0 { none } else { 1 + rng.below(6) },
    }),
  }
}

fn draw_apprentice(edit rng: random.Rng) -> Apprentice {
  records = List.filled_by(rng.below(5), _ => {
    logged(rng.below(6), rng.below(3), rng.below(6), is_signed: rng.below(6) > 0)
  })

  placements = List.filled_by(rng.below(4), _ => {
    from = 2 + rng.below(16)
    (kind, hours) = (rng.below(3), rng.below(8))
    booked(from, from + rng.below(5), kind, hours)
  })

  Apprentice { name: "Ana", start: day(2), due: day(8 + rng.below(10)), records, placements }
}

fn could_finish(program: Program, work: List<Work>, hours: Size) -> Bool {
  for first in 0..=hours {
    for second in 0..=hours - first {
      more = [signed(0, first), signed(1, second), signed(2, hours - first - second)]
      if allocate(program, work + more.list()).is_complete() { return true }
    }
  }

  false
}

data Expected { standing: Standing, planned: List<Size>, lacking: List<Size>, leeway: Leeway? }

fn model(program: Program, person: Apprentice, today: Date) -> Expected {
  ahead = person.start.through(person.due).filter(it => it > today)
  open = ahead.count(it => not person.placements.any(booked => booked.from <= it <= booked.to))
  planned = person.placements.map(booked => {
    days = booked.from.through(booked.to)
    Size(booked.hours * days.count(it => ahead.has(it)) / days.size)
  })

  var work = person.records.map(record => record.work)
  is_complete = allocate(program, work).is_complete()
  for at, booked in person.placements { work.push(signed(booked.kind, planned[at])) }

  days_so_far = day(0).through(today).count(it => it >= person.start)
  counted =
    person.records.filter(it => it.work.is_signed and it.date >= person.start).map(it => it.work)
  paced = List.filled_by(if days_so_far == 0 { 0 } else { 3 }, kind => {
    signed(kind, counted.filter(it => it.kind == kind).sum(it => it.hours) * open / days_so_far)
  })

  lacking = allocate(program, work + paced).lacking
  if is_complete or today > person.due or today < person.start {
    standing: Standing = if is_complete {
      :complete
    } else if today > person.due {
      :overdue
    } else {
      :not_started
    }

    return Expected { standing, planned, lacking, leeway: none }
  }

  open_hours = counted.sum(it => it.hours) * open / days_so_far
  leeway = Leeway {
    still_needs: allocate(program, work).lacking.sum(),
    open_days: open,
    open_hours,
  }

  standing: Standing = if lacking.sum() == 0 {
    :on_track
  } else if could_finish(program, work, min(open_hours, program.required_hours())) {
    :needs_placing
  } else {
    :behind
  }

  Expected { standing, planned, lacking, leeway }
}

fn compare_with_model(seed: u32) -> Standing {
  var rng = random.new(seed)
  program = draw_program(edit rng)
  person = draw_apprentice(edit rng)
  today = day(rng.below(12))
  found = progress.assess(program, person, today)
  expect model(program, person, today) == Expected {
    standing: found.standing,
    planned: found.planned,
    lacking: found.lacking_when_due,
    leeway: found.leeway,
  }

  for at, hours in found.lacking_when_due { expect hours <= found.now.lacking[at] }

  found.standing
}

test "the forecast agrees with the model" (seed: u32) { _ = compare_with_model(seed) }

test "the model is compared on many of each standing" {
  standings = List.filled_by(3000, seed => compare_with_model(u32(seed)))
  for standing in Standing.all { expect standings.count(it => it == standing) >= 50 }
}
