import ../testing/class_files { Files }
import ../testing/small_files { loaded, mistake_in, no_kinds, nobody, usual_kinds }

// A name is drawn from these, which have the marks that mean something in a file, and their like.
const name_pieces: [Str] = [
  "Tools",
  "a",
  " ",
  ";",
  ",",
  "\"",
  "\n",
  "\u{a0}",
  "\u{200b}",
  "\u{ff1b}",
]

test "a program has requirements, and kinds with their headings and caps" {
  expect loaded(nobody).program == Program {
    requirements: [
      Requirement { name: "Wiring", hours: 10_00 },
      Requirement { name: "Safety", hours: 2_50 },
    ],
    kinds: [
      Kind { name: "Conduit", counts_toward: [0] },
      Kind { name: "Inspection", counts_toward: [1, 0], cap: 8_00 },
      Kind { name: "Sweeping", counts_toward: [], cap: 0 },
    ],
  }
}

test "a program with a mistake is refused" {
  expect mistake_in(Files([], usual_kinds)) == "requirements.csv:1: there are no requirements"
  expect mistake_in(Files(["A,1", "a,2"], usual_kinds))
    == `requirements.csv:3: the requirement "a" is listed twice`
  expect mistake_in(no_kinds.with_rows("kinds.csv", ["A,,", "A,,"]))
    == `kinds.csv:3: the kind of work "A" is listed twice`
  expect mistake_in(no_kinds.with_rows("kinds.csv", ["A,Wiring; Safty,"]))
    == `kinds.csv:2: there's no requirement called "Safty"`
  expect mistake_in(no_kinds.with_rows("kinds.csv", ["A,Wiring,none"]))
    .starts_with(`kinds.csv:2: "cap" should be`)
}

test "any requirement that's accepted can be named in kinds.csv" (choices: List<u8>) {
  name = choices.map(choice => name_pieces[choice % name_pieces.size]).join("")
  cell = "\"{name.replace("\"", "\"\"")}\""
  requirement_rows = ["Wiring,10", "{cell},10"]
  mistake = mistake_in(Files(requirement_rows, []))
  if mistake == "none" {
    files = Files(requirement_rows, ["Hoisting,{cell},"])
    expect loaded(files).program.kinds[0].counts_toward == [1]
  } else {
    expect mistake.starts_with("requirements.csv:3: ")
    expect name.has(';') or spelling.is_blank(name) or (name.has('\n') and name.has(','))
  }
}
