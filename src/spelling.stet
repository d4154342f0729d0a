// When two names that people have typed or pasted are the same name, and which comes first.
import text_search
import unicode

// Names have the same key if they differ only in case, in the number or kind of spaces around and
// between their words, in characters that can't be seen, or in the form of a character, such as a
// curly apostrophe, a long dash, a wide letter or an i without its dot.
pub fn key(name: Str) -> Text {
  unicode.name_key(if is_tidy(name) { name } else { tidied(name) })
}

pub fn is_blank(name: Str) -> Bool { key(name).is_empty() }

// Accents tell names apart, but a name is listed under its plain letters.
pub fn sort_key(name: Str) -> Text { text_search.fold(key(name)) }

// Nearly every name is plain ASCII with single spaces, and needn't be taken apart.
fn is_tidy(name: Str) -> Bool {
  name.bytes.all(byte => ' ' <= byte <= '~') and not name.contains("  ")
}

fn tidied(name: Str) -> Text {
  var visible = ""
  for char in name.chars {
    if not unicode.is_default_ignorable(char) { visible.push_char(plain_form(char)) }
  }

  unicode.words(with_plain_i(unicode.nfkd(visible))).join(" ")
}

// Turkish pairs i with İ and ı with I, where other languages pair i with I, so all four are one
// letter. Each accent has to be a character of its own, so that İ is an I and then a dot.
fn with_plain_i(decomposed: Str) -> Text {
  var plain = "", is_on_i = false
  for char in decomposed.chars {
    if unicode.category(char) is not :nonspacing_mark { is_on_i = char is 'i' | 'I' | 'ı' }
    if is_on_i and char == dot_above { continue }
    plain.push_char(if char == 'ı' { 'i' } else { char })
  }

  plain
}

const dot_above: Char = '\u{307}'

// Phones and word processors put these in by themselves, and Unicode's normal forms keep them.
fn plain_form(char: Char) -> Char {
  match char {
    '\u{2018}'..='\u{201b}' | '\u{2bc}' | '\u{2032}' => '\''
    '\u{201c}'..='\u{201f}' => '"'
    '\u{2010}'..='\u{2015}' | '\u{2212}' => '-'
    else => char
  }
}
