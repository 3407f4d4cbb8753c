// When two rooms, or two people, count as having the same name.
import unicode

// Two names are the same if they have one look. A screen shows any run of spaces as one, and some
// characters not at all. Letters from different alphabets differ, however alike they're drawn.
pub fn look_of(name: Str) -> Text {
  var visible = ""
  for char in name.chars {
    if not unicode.is_default_ignorable(char) { visible.push_char(char) }
  }

  unicode.name_key(unicode.words(visible).join(" "))
}
