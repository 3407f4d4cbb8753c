// Tries every character that Unicode has room for.

fn characters() -> List<Char> {
  List.filled_by(0x110000, code => Char.of(u32(code))).filter_map(it => it)
}

// The characters that have any of these properties, by the tables that regular expressions use.
fn having(properties: [Str]) -> Set<Char> {
  var found = Set<Char>()
  for property in properties {
    ranges = unicode.property_ranges(property) else panic("no such property")
    for range in ranges.chunks(2) {
      for code in range[0]..=range[1] {
        if Char.of(u32(code)) is some(char) { found.add(char) }
      }
    }
  }

  found
}

test "a name may have letters, marks, digits, punctuation, spaces, ASCII symbols and the joiners" {
  set_time_limit(2m)
  (allowed, showing) = (having(["L", "M", "Nd", "P", "Zs"]), having(["L", "Nd"]))
  for char in characters() {
    is_listed = allowed.has(char) or "$+<=>^`|~\u{200c}\u{200d}".contains("{char}")
    is_filler = char is '\u{115f}' | '\u{1160}' | '\u{3164}' | '\u{ffa0}'
    expect (char, is_ordinary("Mia{char}")) == (char, is_listed)
    expect (char, is_ordinary("{char}")) == (char, showing.has(char) and not is_filler)
  }
}

// The harm, whatever the rule says.
test "no character that takes up no ink makes Mia's name into another that's allowed" {
  for char in having(["Default_Ignorable_Code_Point", "White_Space", "Cc", "Cf"]) {
    for name in [Text("{char}Mia"), "Mia{char}"] {
      expect not is_ordinary(name) or look_of(name) == look_of("Mia")
    }

    expect not is_ordinary("{char}")
  }
}

expect not is_ordinary(each("", "-", "(?)", "\u{301}", "\u{3164} \u{200c}"))
