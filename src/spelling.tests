test "case, spacing and invisible characters don't make another name" {
  gap = each(" ", "  ", "\t", "\r\n", "\u{a0}", " \u{202f}", "\u{3000}", " \u{200b} ")
  edge = each("", " ", "\u{a0}", "\u{feff}", "\u{200e} ")
  expect key("{edge}HEARTH{gap}Elec{each("", "\u{ad}")}tric{edge}") == "hearth electric"
}

test "an accent counts, however it's typed" {
  expect key("Jos\u{e9}") == key("JOSE\u{301}") and key("Jos\u{e9}") != key("Jose")
}

test "every letter of every alphabet is the same in capitals and in lower case" {
  for code in u32(0)..0x20000 {
    letter = Char.of(code) else continue
    if unicode.upper_char(letter) == letter and unicode.lower_char(letter) == letter { continue }
    name = "a{letter}b"
    expect key(unicode.upper(name)) == key(name) and key(unicode.lower(name)) == key(name)
  }
}

test "where the words break counts, and so does punctuation" {
  expect key("Ann Alee") != key(each("Anna Lee", "AnnAlee", "Ann-Alee", "Ann Alee."))
}

test "the short cut for tidy names changes no key" {
  for first in u8(0)..128 {
    for second in u8(0)..128 {
      pair = "{Char(first)}{Char(second)}"
      for name in [pair, "a{pair}b"] { expect key(name) == unicode.name_key(tidied(name)) }
    }
  }
}

// Each list has the ways that one character comes out of a keyboard, a phone, a word processor or a
// PDF. Nobody who reads a name would take one of them for another name.
const look_alikes: List<List<Text>> = [
  ["'", "\u{2018}", "\u{2019}", "\u{2bc}", "\u{2032}", "\u{ff07}"],
  ["\"", "\u{201c}", "\u{201d}", "\u{201e}", "\u{ff02}"],
  ["-", "\u{2010}", "\u{2011}", "\u{2012}", "\u{2013}", "\u{2014}", "\u{2212}", "\u{ff0d}"],
  ["&", "\u{ff06}"],
  ["a", "A", "\u{ff21}", "a\u{200b}"],
  ["\u{e9}", "E\u{301}"],
  ["e", "E"],
  ["i", "I", "ı", "İ", "I\u{307}", "i\u{307}"],
  ["\u{ee}", "I\u{302}", "ı\u{302}"],
  ["\u{1ecb}", "I\u{323}", "İ\u{323}"],
  ["\u{17c}", "Z\u{307}"],
  ["fi", "\u{fb01}"],
  ["x y", "x  y", "x\u{a0}y"],
]

data Letter { which: u8, form: u8 }

fn Letter.forms(self) -> read List<Text> { look_alikes[@which % look_alikes.size] }

fn as_typed(name: [Letter]) -> Text {
  name.map(letter => letter.forms()[letter.form % letter.forms().size]).join("")
}

// The keys of the plain forms differ, so this also shows that different names are kept apart.
test "a name's key is how it reads, whatever it was typed on" (name: List<Letter>) {
  expect key(as_typed(name)) == name.map(letter => letter.forms()[0]).join("")
}
