// When two names that people have typed or pasted are the same name.
import unicode

// Names have the same key if they differ only in case, in the number or kind of spaces around and
// between their words, or in characters that can't be seen.
pub fn key(name: Str) -> Text {
  unicode.name_key(if is_tidy(name) { name } else { tidied(name) })
}

// Nearly every name is plain ASCII with single spaces, and needn't be taken apart.
fn is_tidy(name: Str) -> Bool {
  name.bytes.all(byte => ' ' <= byte <= '~') and not name.contains("  ")
}

fn tidied(name: Str) -> Text {
  var visible = ""
  for char in name.chars {
    if not unicode.is_default_ignorable(char) { visible.push_char(char) }
  }

  unicode.words(visible).join(" ")
}
