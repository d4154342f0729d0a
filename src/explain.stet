// Answers the coordinator's questions about an allocation.
import ./allocation { Allocation, Credit, Work }
import ./program { Kind }

pub table WhyUnused | title: Str       | reason: Str {
  counts_nowhere    | "counts nowhere" | "this work qualifies for no requirement"
  not_needed        | "not needed"     | "all that this work qualifies for is met"
  over_cap          | "over the cap"   | "the cap on this work is reached"
}

// Why some signed hours of this kind are unused.
pub fn why_unused(kind: Kind, allocation: Allocation) -> WhyUnused {
  if kind.counts_toward.is_empty() { return :counts_nowhere }

  // The total is the greatest, so only a cap can keep hours from a requirement that lacks them.
  if kind.counts_toward.any(at => allocation.lacking[at] > 0) { :over_cap } else { :not_needed }
}

pub fn credits_of(allocation: Allocation, record: Size) -> List<Credit> {
  allocation.credits.filter(credit => credit.record == record)
}

// Whether any more hours of this kind would be over its cap.
pub fn has_reached_cap(kinds: [Kind], records: [Work], kind: Size) -> Bool {
  cap = kinds[kind].cap else return false
  records.sum(work => if work.is_signed and work.kind == kind { work.hours } else { 0 }) >= cap
}
