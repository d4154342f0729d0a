// An apprentice, the work that she has logged, and the work that's booked for her.
import time { Date }
import ./allocation { Work }
import ./hours { Hours }
import ./rules

pub data Record {
  // Where the record is in its file, for a coordinator who wants to correct it.
  line: Size,
  date: Date,
  employer: Text,
  work: Work,
  // Which of her other names the row gave, unless it gave her own.
  other_name: Size? = none,
  // Which of the sheet's rows it was read from.
  row: ProofOnly<Int> = proof_only(0),
}

// Work that's booked, from one day through another.
pub data Placement {
  line: Size,
  employer: Text,
  kind: Size,
  from: Date,
  to: Date,
  hours: Hours,
  // Which of the sheet's rows it was read from.
  row: ProofOnly<Int> = proof_only(0),
} where from <= to

pub fn Placement.is_time_off(self) -> Bool { @hours == 0 }

// The records are in order of date, and the placements in order of first day and then of line.
pub data Apprentice {
  name: Text,
  // What else a row may call her, as the roster spells it.
  other_names: List<Text> = [],
  start: Date,
  due: Date,
  records: List<Record> = [],
  placements: List<Placement> = [],
}

pub fn Apprentice.work(self) -> List<Work> {
  // The claims on `assess` call this too, so they wouldn't notice a record that it left out.
  claim result.size == @records.size and every at, record in @records { result[at] == record.work }

  @records.map(record => record.work)
}

pub fn Apprentice.signed_hours(self) -> Size {
  claim result == @records.sum(record => rules.signed_hours(record.work))

  @records.sum(record => if record.work.is_signed { record.work.hours } else { 0 })
}

pub fn Apprentice.unsigned_hours(self) -> Size {
  // Every hour that she has logged is shown as one or the other.
  claim if @signed_hours() returns signed {
    signed + result == @records.sum(record => record.work.hours)
  }

  @records.sum(record => if record.work.is_signed { 0 } else { record.work.hours })
}
