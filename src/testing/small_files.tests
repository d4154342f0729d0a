// The files of a class that's small enough to keep in mind, for the tests of loading.
import ../hours { Hours }
import ../load { Contents }
import ./class_files { Files }

const usual_requirements: [Str] = ["Wiring,10", "Safety,2.5"]

pub const usual_kinds: [Str] = [
  "Conduit,Wiring,",
  "Inspection,safety; WIRING;Safety;,8",
  "Sweeping,,0",
]

// Each of these has more of its files filled in than the last.
pub const no_kinds = Files(usual_requirements, [])
pub const nobody = Files(usual_requirements, usual_kinds)

pub const ana_and_bo =
  nobody.with_rows("apprentices.csv", ["Ana,2026-01-01,2026-12-31", "Bo,2026-01-01,2026-01-01"])

pub const also_called = called("Ana Ito; A. Ito", "Bob")

pub const shift = "Ana,2026-02-01,Volt,Conduit,8,yes"
pub const booking = "Ana,Volt,Conduit,2026-02-01,2026-02-28,100"

// These are Ana's and Bo's cells of other names.
pub fn called(anas: Str, bos: Str) -> Files {
  ana_and_bo.with_column("apprentices.csv", " Other Names", [("Ana", anas), ("Bo", bos)])
}

pub fn loaded(files: Files, row_limit: Hours? = none) -> Contents {
  files.load("2026-06-30", row_limit)
}

pub fn mistake_in(files: Files, row_limit: Hours? = none) -> Text {
  _ = loaded(files, row_limit) catch e { return "{e.file}:{e.line}: {e.message}" }
  "none"
}
