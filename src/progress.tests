import ./apprentice { Placement, Record }
import ./testing/samples { ana, booked, day, electrical, logged }

fn progress_on(today: Int, records: List<Record>, placements: List<Placement> = []) -> Progress {
  assess(electrical, ana(records, placements), day(today))
}

test "exactly half of the work at halfway is on track, and less is behind" {
  expect progress_on(10, [logged(1, 0, 50), logged(10, 1, 10)]).standing is :on_track
  behind = progress_on(10, [logged(1, 0, 49), logged(10, 1, 10)])
  expect behind.standing is :behind and behind.lacking_when_due == [0, 2]
}

test "plenty of hours of the wrong kind needs placing" {
  found = progress_on(10, [logged(1, 0, 500)])
  expect found.standing is :needs_placing and found.lacking_when_due == [0, 20]
}

test "the forecast keeps to the caps" {
  expect progress_on(2, [logged(1, 1, 25)]).lacking_when_due == [70, 20]
}

test "hours from before the start are credited, but don't set the pace" {
  found = progress_on(10, [logged(0, 0, 60), logged(5, 1, 10)])
  expect found.now.credited == [70, 0] and found.lacking_when_due == [20, 20]
}

test "unsigned hours don't set the pace, but their worth is known" {
  found = progress_on(10, [logged(1, 0, 90), logged(2, 1, 45, is_signed: false)])
  expect found.standing is :needs_placing and found.gain_if_signed == 30
  expect found.leeway?.open_hours == 90
}

test "a signature adds nothing where the hours aren't needed, unless it frees others" {
  unsigned = logged(2, 0, 50, is_signed: false)
  expect progress_on(10, [logged(1, 0, 100), unsigned]).gain_if_signed == 0
  expect progress_on(10, [logged(1, 0, 85), logged(1, 1, 15), unsigned]).gain_if_signed == 15
}

test "she's overdue only after the due date, and not started only before the start" {
  expect progress_on(each(1, 20), []).standing is :behind
  expect progress_on(21, []).standing is :overdue and progress_on(0, []).standing is :not_started
}

test "complete is complete on any day" {
  records = [logged(-1, 0, 90), logged(-1, 1, 30)]
  expect progress_on(each(0, 10, 99), records).standing is :complete
}

test "a huge pace and a distant due date don't overflow" {
  records = List.filled(40_000, logged(1, 0, 1_000_000_00))
  person = Apprentice { ..ana(records), due: day(2_900_000) }
  found = assess(electrical, person, day(1))
  expect found.lacking_when_due == [0, 20] and found.standing is :needs_placing
  expect found.leeway?.open_hours == i128(40_000 * 1_000_000_00) * 2_899_999
}

test "the forecast never lacks what she has already" (entries: List<(Bool, u8)>, today: u8) {
  records = entries.map(((is_conduit, hours)) => logged(1, if is_conduit { 0 } else { 1 }, hours))
  found = progress_on(1 + today % 25, records)
  for at, hours in found.lacking_when_due { expect hours <= found.now.lacking[at] }
}

test "on the due date there's no time left, even in an apprenticeship of one day" {
  records = [logged(20, 0, 99), logged(20, 1, 20)].list()
  person = Apprentice { ..ana(records), start: day(each(1, 20)) }
  found = assess(electrical, person, day(20))
  expect found.standing is :behind and found.lacking_when_due == [0, 1]
}

test "a part of a hundredth isn't rounded up to on track" {
  // The one day that's left adds 5.37 of the first kind and 0.95 of the second.
  expect progress_on(19, [logged(1, 0, 102), logged(1, 1, 18)]).lacking_when_due == [0, 2]
  expect progress_on(19, [logged(1, 0, 102), logged(1, 1, 19)]).standing is :on_track
}

data Entry { on: u8, is_conduit: Bool, hours: u8, is_signed: Bool }

test "unsigned records and the order of records change no forecast" (entries: List<Entry>) {
  records = entries.map(
    it => logged(it.on % 11, if it.is_conduit { 0 } else { 1 }, it.hours % 40, it.is_signed)
  )
  found = progress_on(10, records)
  plain = progress_on(10, records.filter(record => record.work.is_signed).reversed())
  expect found.standing == plain.standing and found.lacking_when_due == plain.lacking_when_due
  expect found.gain_if_signed
    <= records.sum(record => if record.work.is_signed { 0 } else { record.work.hours })
}

test "a placement takes the place of her pace on its days, for better or worse" {
  records = [logged(1, 0, 80)].list()
  expect progress_on(10, records, [booked(11, 17, 1, 20)]).standing is :on_track
  expect progress_on(10, records, [booked(11, 18, 1, 20)]).lacking_when_due == [0, 4]

  on_track = [logged(1, 0, 50), logged(10, 1, 10)].list()
  expect progress_on(10, on_track, [booked(20, 25, 0, 0)]).lacking_when_due == [0, 6]
}

test "signed, planned and paced hours share one cap" {
  expect progress_on(10, [logged(1, 1, 10)], [booked(11, 11, 1, 15)]).lacking_when_due == [70, 20]
}

test "a placement is never credit, even one that's over and would meet everything" {
  today = each(0, 10, 20, 21)
  placed = progress_on(today, [logged(0, 0, 5)], [booked(1, 9, 0, 900), booked(1, 9, 1, 900)])
  expect placed.now == progress_on(today, [logged(0, 0, 5)]).now
  expect placed.standing is not :complete and placed.gain_if_signed == 0
  expect placed.lacking_when_due == if today == 0 { [0, 0] } else { [95, 20] }
}

test "exactly enough hours at her overall pace is enough, and unused hours set that pace too" {
  // With 4 days left, she lacks 20 of Safety. All that she has done since her start is unused.
  wiring = logged(0, 0, 100)
  expect progress_on(16, [wiring, logged(1, 0, 80)]).standing is :needs_placing
  found = progress_on(16, [wiring, logged(1, 0, 79)])
  expect found.standing is :behind
  expect found.leeway == Leeway { still_needs: 20, open_days: 4, open_hours: 19 }
}

test "new work can help by freeing capped hours for another requirement" {
  // Her 30 hours of Inspection are in Wiring. Only more Conduit lets 20 of them go to Safety.
  found = progress_on(10, [logged(0, 0, 70), logged(1, 1, 30)])
  expect found.now.lacking == [0, 20] and found.standing is :needs_placing
}
