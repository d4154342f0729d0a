// Whether other work on her open days could still get an apprentice there.
part proofs/finishing

import ./allocation { Credit, Work, allocate }
import ./program { Program }
import ./rules { Finish, from_record, is_permitted, kind_of, of_kind, total, toward }

// What's left to do once her signed and planned hours are allocated, and the time that she has.
pub data Leeway {
  still_needs: Size,
  open_days: Size,
  // What her overall pace gives in those days. A huge pace for centuries wouldn't fit in an Int.
  open_hours: i128,
}

// If any work could meet the requirements, then what she has booked can always be added to so that
// every new hour is credited, even under caps. So there's no need to search for that work.
pub fn Leeway.is_enough(self, program: Program) -> Bool {
  proved require has_room(program, 0)
  claim never panics
  claim every records: List<Work> {
    if rules.is_greatest_total(program, records, rules.required_hours(program) - @still_needs) {
      result == rules.could_finish_with(program, records, @open_hours)
    }
  } by {
    what_it_takes(program, records, @still_needs, @open_hours)
  }

  @still_needs <= @open_hours and can_be_met(program)
}

// All that the program asks for could be done in each of its kinds, on top of these hours, and
// still be added up. A Size has room for 720 trillion hours.
pub fn has_room(program: Program, hours: Size) -> Bool {
  required = program.requirements.sum(requirement => i128(requirement.hours))
  hours + required * (program.kinds.size + 1) <= Size.largest()
}

// Whether any work at all could meet every requirement.
pub fn can_be_met(program: Program) -> Bool {
  require has_room(program, 0)
  claim never panics
  claim result == rules.can_be_met(program)

  most = program.required_hours()
  plenty = List.filled_by(program.kinds.size, kind => Work { kind, hours: most, is_signed: true })
  found = allocate(program, plenty)
  prove if found.is_complete() {
    rules.is_finish(program, [], Finish { more: plenty, credits: found.credits })
  }

  prove every finish: Finish {
    if rules.is_finish(program, [], finish) { found.is_complete() }
  } by {
    plenty_is_enough(program, plenty, finish)
    other = rules.AnyCredits { credits: by_kind(finish.more, finish.credits) }
    allocation.as_much_is_enough(program, plenty, found.credited, other.credits)
  }

  found.is_complete()
}
