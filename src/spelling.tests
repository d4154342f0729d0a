test "case, spacing and invisible characters don't make another name" {
  gap = each(" ", "  ", "\t", "\r\n", "\u{a0}", " \u{202f}", "\u{3000}", " \u{200b} ")
  edge = each("", " ", "\u{a0}", "\u{feff}", "\u{200e} ")
  expect key("{edge}HEARTH{gap}Elec{each("", "\u{ad}")}tric{edge}") == "hearth electric"
}

test "an accent counts, however it's typed" {
  expect key("Jos\u{e9}") == key("JOSE\u{301}") and key("Jos\u{e9}") != key("Jose")
}

test "where the words break counts, and so does punctuation" {
  expect key("Ann Alee") != key(each("Anna Lee", "AnnAlee", "Ann-Alee", "Ann Alee."))
}

test "the short cut for tidy names changes no key" {
  for first in u8(0)..128 {
    for second in u8(0)..128 {
      pair = "{Char(first)}{Char(second)}"
      for name in [pair, "a{pair}b"] { expect key(name) == unicode.name_key(tidied(name)) }
    }
  }
}
