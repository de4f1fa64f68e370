// Decides which names are the same, and finds a food by its name.
import unicode

// Names match if they have the same key. This gives `unicode.name_key`, but is quicker for ASCII.
pub fn name_key(name: Str) -> Text {
  if name.bytes.is_ascii() { unicode.trim(name).lower_ascii() } else { unicode.name_key(name) }
}

fn is_unseen(c: Char) -> Bool {
  c.is_space() or c is '\u{ad}' | '\u{200b}'..='\u{200d}' | '\u{2060}' | '\u{feff}'
}

// Names have the same look if they match without their spaces and invisible marks.
fn look(name: Str) -> Text {
  var seen = ""
  for c in name.chars {
    if not is_unseen(c) { seen.push_char(c) }
  }

  name_key(seen)
}

// The position of each of a kitchen's ingredients. No two look alike, or a food that's excluded
// under one name could be served under the other.
pub type FoodNames { by_key: Map<Text, Size>, by_spelling: Map<List<u8>, Size>, looks: Set<Text> }

pub fn FoodNames.new() -> FoodNames {
  FoodNames { by_key: Map(), by_spelling: Map(), looks: Set() }
}

// Gives a name the next position. Returns false, and adds nothing, if it's taken.
pub fn FoodNames.add(edit self, name: Str) -> Bool {
  // A few names have one key but two looks, since dropping a space can move an accent.
  (key, position) = (name_key(name), @by_key.size)
  if @by_key.has(key) or not @looks.add(look(name)) { return false }
  @by_key[key] = position
  @by_spelling[copy name.bytes] = position
  true
}

// Matches a name in any case, but only as it's spaced in the list.
pub fn FoodNames.find(self, name: Str) -> Size? { @by_key.get(name_key(name)) }

// Only matches a name that's written just as it's listed, which is quicker.
pub inline fn FoodNames.find_exact(self, name: [u8]) -> Size? { @by_spelling.get(name) }
