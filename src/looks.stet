// What a room or a person may be called, and when two of them count as having the same name.
import unicode

// Two names are the same if they have one look. A screen shows any run of spaces as one, and some
// characters not at all. Letters from different alphabets differ, however alike they're drawn.
pub fn look_of(name: Str) -> Text {
  var visible = ""
  for char in name.chars {
    if not unicode.is_default_ignorable(char) { visible.push_char(char) }
  }

  unicode.name_key(unicode.words(visible).join(" "))
}

pub const ordinary_only = "Use ordinary letters, digits and punctuation."

// Whether this may be a new name. It lists what's allowed, since no list of the characters that
// hide or reorder text would be complete. A few letters are blank, so those don't count as showing.
pub fn is_ordinary(name: Str) -> Bool {
  var has_one_that_shows = false
  for char in name.chars {
    if not is_allowed(char) { return false }
    is_letter_or_digit = unicode.is_letter(char) or unicode.is_digit(char)
    if is_letter_or_digit and not unicode.is_default_ignorable(char) { has_one_that_shows = true }
  }

  has_one_that_shows
}

// Some alphabets need the two joiners. A label's first letter says that it's a letter's, a mark's
// or punctuation's.
fn is_allowed(char: Char) -> Bool {
  category = unicode.category(char)
  char is ' '..='~' | '\u{200c}' | '\u{200d}'
    or category is :decimal_number | :space_separator
    or category.label[0] is 'L' | 'M' | 'P'
}
