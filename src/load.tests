// These tests span several files. Each file's own are beside its part, in load/.
import ./testing/drawn_rows { Entry, Stint }
import ./testing/small_files { also_called, ana_and_bo, loaded, mistake_in, no_kinds, shift }

// The row gives one of the names that its apprentice goes by, in place of her own.
fn with_name(row: Str, choice: u8) -> Text {
  ana = ["Ana", "Ana Ito", "a.  ito"][choice % 3]
  bo = ["Bo", "BOB"][choice % 2]
  row.replace("Ana", ana).replace("ANA", ana).replace("BO", bo).replace("Bo", bo)
}

// Everyone's records and placements, apart from the names that they gave, or else the mistake.
fn outcome_of(rows: [Text], placement_rows: [Text]) -> List<Text> {
  found = loaded(also_called.with_records(rows).with_placements(placement_rows)) catch e {
    return ["{e}"]
  }

  found.apprentices.flat_map(person => [
    "{person.records.map(it => "{it.line} {it.date} {it.employer} {it.work}")}",
    "{person.placements.map(it => "{it.line} {it.employer} {it.kind} {it.from} {it.to} {it.hours}")}",
  ])
}

test "a name with nothing that can be seen is blank" {
  unseen = each("\u{200b}", "\u{200e}")
  expect mistake_in(ana_and_bo.with_records([shift, shift.replace("Volt", unseen)]))
    == `records.csv:3: "employer" is blank`

  files = no_kinds.with_rows("kinds.csv", ["A,Wiring;{unseen},"])
  expect loaded(files).program.kinds[0].counts_toward == [0]
}

test "the files are refused alike, or load alike, whichever of her names each row gives" (
  entries: [(Entry, u8); 5],
  stints: [(Stint, u8); 4],
) {
  expect outcome_of(
    entries.map(((entry, choice)) => with_name(entry.row(), choice)),
    stints.map(((stint, choice)) => with_name(stint.row(), choice)),
  ) == outcome_of(entries.map(it => it.0.row()), stints.map(it => it.0.row()))
}
