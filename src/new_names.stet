// The rules for the names on a family line. Each function that accepts a name returns its
// `unicode.name_key`, and `taken` has the keys of the names above.
import unicode
import ./line { Mistake }

pub fn family_key(name: Str, taken: Map<Text, Size>) -> Text { unused_key(name, taken) }

pub fn child_key(name: Str, taken: Map<Text, Size>) -> Text {
  key = unused_key(name, taken)
  if joins_names(name) {
    fail Mistake {
      message: "\"{name}\" looks like more than one child, so put a comma between children",
    }
  }

  key
}

// Names are printed as they are, and have to read back the same from a trip line.
fn unused_key(name: Str, taken: Map<Text, Size>) -> Text {
  if name.chars.any(char => char == ',' or char.is_unsafe_to_print()) {
    fail Mistake { message: "a name can't hold a comma or a control character" }
  }

  // A needs or away line would end its list of names there.
  if name.has(':') { fail Mistake { message: "a name can't hold a colon" } }

  key = unicode.name_key(name)
  if taken.has(key) {
    fail Mistake { message: "the name \"{name}\" is already in use" }
  }

  key
}

// Two children who were read as one would share a seat.
fn joins_names(name: Str) -> Bool {
  words = unicode.split_where(name, char => not is_part_of_word(char))
  words.any(word => word.equals_no_case_ascii("and"))
    or name.chars.any(char => char is '&' | '+' | '/' | ';' | '，' | '、')
}

// An accent may be typed as a mark of its own, after its letter.
fn is_part_of_word(char: Char) -> Bool {
  unicode.is_letter(char) or unicode.is_digit(char) or unicode.category(char) == :nonspacing_mark
}
