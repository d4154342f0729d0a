// An apprentice, and the work that she has logged.
import time { Date }
import ./allocation { Work }
import ./rules

pub data Record {
  // Where the record is in its file, for a coordinator who wants to correct it.
  line: Size,
  date: Date,
  employer: Text,
  work: Work,
  // Which of the sheet's rows it was read from.
  row: ProofOnly<Int> = proof_only(0),
}

// The records are in order of date.
pub data Apprentice { name: Text, start: Date, due: Date, records: List<Record> = [] }

pub fn Apprentice.work(self) -> List<Work> {
  // The claims on `assess` call this too, so they wouldn't notice a record that it left out.
  claim result.size == @records.size and every at, record in @records { result[at] == record.work }

  @records.map(record => record.work)
}

pub fn Apprentice.signed_hours(self) -> Size {
  claim result == @records.sum(record => rules.signed_hours(record.work))

  @records.sum(record => if record.work.is_signed { record.work.hours } else { 0 })
}

pub fn Apprentice.unsigned_hours(self) -> Size {
  // Every hour that she has logged is shown as one or the other.
  claim if @signed_hours() returns signed {
    signed + result == @records.sum(record => record.work.hours)
  }

  @records.sum(record => if record.work.is_signed { 0 } else { record.work.hours })
}
