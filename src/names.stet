// What counts as one name. Two spellings are the same name if a reader couldn't tell them apart.
import unicode

pub type Name = Text where is_name(it), "must be one line of text that isn't blank"

// Finds where a name was declared, by any of its spellings. Each reference is looked up as it's
// read, so the rest of the program only meets declared spellings, and can compare them with `==`.
pub type Directory { positions: Map<Text, Size> }

pub fn Directory.new(declared: [Name]) -> Directory {
  // It has every declared name, and each position is that of a name that looks the same.
  claim every name in declared { result.positions.has(appearance(name)) }
  claim every seen: Text {
    if result.positions.get(seen) is some(position) {
      position < declared.size and appearance(declared[position]) == seen
    }
  }

  var positions = Map<Text, Size>()
  for position, name in declared { positions[appearance(name)] = position }
  Directory { positions }
}

// Returns its position among the declared names.
pub fn Directory.find(self, typed: Str) -> Size? { @positions.get(appearance(typed)) }

// The first name that's the same as an earlier one, as a reader sees it.
pub fn first_repeat(declared: [Text]) -> Text? {
  var seen = Set<Text>()
  for name in declared.map(typed => appearance(typed)) {
    if not seen.add(name) { return name }
  }

  none
}

pub spec fn is_same_name(a: Str, b: Str) -> Bool { appearance(a) == appearance(b) }

fn is_name(text: Str) -> Bool {
  not appearance(text).is_empty()
    and text.char_list().all(c => c >= ' ' and not c.is_unsafe_to_print())
}

// What a reader sees of a name: no invisible characters, one form of each accent, and single spaces
// between its words.
fn appearance(name: Str) -> Text {
  var visible = ""
  for c in name.chars {
    if not unicode.is_default_ignorable(c) { visible.push_char(c) }
  }

  unicode.words(unicode.nfc(visible)).join(" ")
}
