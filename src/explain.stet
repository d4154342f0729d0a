// Answers the coordinator's questions about an allocation.
import ./allocation { Allocation, Credit, Work }
import ./program { Kind }

pub table WhyUnused | title: Str       | reason: Str {
  counts_nowhere    | "counts nowhere" | "this work qualifies for no requirement"
  not_needed        | "not needed"     | "all that this work qualifies for is met"
  over_cap          | "over the cap"   | "the cap on this work is reached"
}

// Why some signed hours of this kind are unused.
pub fn why_unused(kinds: [Kind], records: [Work], allocation: Allocation, kind: Size) -> WhyUnused {
  if kinds[kind].counts_toward.is_empty() { return :counts_nowhere }

  // The total is the greatest, so only a cap can hold back hours that would add to it.
  if would_add_credit(kinds, records, allocation, kind) { :over_cap } else { :not_needed }
}

// More of this work helps if it counts toward a requirement that's short, or if it can take the
// place of other work that would help.
fn would_add_credit(kinds: [Kind], records: [Work], allocation: Allocation, kind: Size) -> Bool {
  var reached = Set.of(kinds[kind].counts_toward), waiting = reached.keys()
  while waiting.pop() is some(requirement) {
    if allocation.lacking[requirement] > 0 { return true }
    for credit in allocation.credits {
      if credit.requirement != requirement { continue }
      for other in kinds[records[credit.record].kind].counts_toward {
        if reached.add(other) { waiting.push(other) }
      }
    }
  }

  false
}

pub fn credits_of(allocation: Allocation, record: Size) -> List<Credit> {
  allocation.credits.filter(credit => credit.record == record)
}

// Whether any more hours of this kind would be over its cap.
pub fn has_reached_cap(kinds: [Kind], records: [Work], kind: Size) -> Bool {
  cap = kinds[kind].cap else return false
  records.sum(work => if work.is_signed and work.kind == kind { work.hours } else { 0 }) >= cap
}
