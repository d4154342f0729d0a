// Generated rows of records and placements, for the class in small_files.tests.

// Each part of a shift has two values, so that generated rows often repeat one.
pub data Shift { is_ana: Bool, is_march: Bool, is_volt: Bool, is_conduit: Bool, is_long: Bool }
pub data Entry { shift: Shift, is_signed: Bool, is_sloppy: Bool }

pub fn Entry.row(self) -> Text {
  cells = [
    if @shift.is_ana { "Ana" } else { "Bo" },
    if @shift.is_march { "2026-03-01" } else { "2026-02-01" },
    if @shift.is_volt { "Volt Works" } else { "Amp Works" },
    if @shift.is_conduit { "Conduit" } else { "Inspection" },
    if @shift.is_long { "10.5" } else { "0.5" },
  ]
  if not @is_sloppy {
    return "{cells.join(",")},{if @is_signed { "yes" } else { "no" }}"
  }

  sloppy = cells.join(" , ").upper_ascii().replace(" ", " \u{a0}")
  ",,,,,\r\n\r\n{sloppy}0,{if @is_signed { " YES" } else { "" }}"
}

pub fn Entry.repeats(self, earlier: Entry) -> Bool {
  is_same_work = Shift { ..@shift, is_volt: earlier.shift.is_volt } == earlier.shift
  @shift == earlier.shift or (is_same_work and @is_signed and earlier.is_signed)
}

pub type DayOfMarch = Int where 10 <= it <= 25

pub data Stint {
  is_ana: Bool,
  is_volt: Bool,
  kind: u8,
  is_time_off: Bool,
  first: DayOfMarch,
  more_days: u8,
}

fn Stint.days(self) -> List<Int> { List.filled_by(1 + @more_days % 6, at => @first + at) }

pub fn Stint.row(self) -> Text {
  [
    if @is_ana { "Ana" } else { "Bo" },
    if @is_volt { "Volt" } else { "Amp" },
    ["Conduit", "Inspection", "Sweeping"][@kind % 3],
    "2026-03-{@first},2026-03-{@first + @days().size - 1}",
    if @is_time_off { "0" } else { "0.01" },
  ].join(",")
}

pub fn Stint.overlaps(self, other: Stint) -> Bool {
  @is_ana == other.is_ana
    and (@kind % 3 == other.kind % 3 or @is_time_off != other.is_time_off)
    and @days().any(day => other.days().has(day))
}
