// When two names are the same. Everything that compares names does it here.
import unicode

// Names that read the same have the same key. A phone curls an apostrophe as it's typed, and a
// pasted name may bring other hyphens and spaces, or marks that can't be seen.
pub fn name_key(name: Str) -> Text {
  var plain = ""
  for char in name.chars {
    match char {
      '’' | '‘' | 'ʼ' | '´' | '`' => plain.add("'")
      '\u{2010}'..='\u{2015}' => plain.add("-")
      else => if not unicode.is_default_ignorable(char) { plain.push_char(char) }
    }
  }

  unicode.name_key(unicode.words(plain).join(" "))
}

pub fn is_same_name(one: Str, other: Str) -> Bool {
  not differ_by_a_plain_letter(one, other) and name_key(one) == name_key(other)
}

// A caption compares each name with all the others, and this saves making most of their keys.
fn differ_by_a_plain_letter(one: Str, other: Str) -> Bool {
  for at in 0..min(one.size, other.size) {
    if one[at] == other[at] { continue }

    // In base 36, each digit and letter has a value of its own, whatever its case.
    return one[at].to_digit(36) is some(own) and other[at].to_digit(36) is some(its) and own != its
  }

  false
}
