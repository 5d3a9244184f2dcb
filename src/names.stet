// Which names are allowed, and which are the same.
//
// A file has to open even if its names are hard to tell apart, so it's held to less than what's
// typed:
// - In a file, a name is any one line of text, and two are the same if they differ only in case.
// - A typed name also means a listed one that differs in its spaces or invisible characters. A new
//   name has to mean no other item, and can't show as blank.
part of breakdown

pub type Name = Text where is_name(it), "must be one line of text, with no space at either end"

fn is_name(text: Str) -> Bool {
  if text.is_empty() or unicode.trim(text) != text { return false }
  for char in text.chars {
    if char.is_unsafe_to_print() or char is '\n' | '\r' | '\t' { return false }
  }

  true
}

// Two spellings of one name would split that part's stock, so no breakdown may have them.
fn repeated_name(items: [Item]) -> Text? {
  claim if result is none { have_distinct_names(items) }

  var seen = Map<Text, Id>()
  for id, item in items {
    invariant every done in 0..id { seen.has(unicode.name_key(items[done].name)) }

    key = unicode.name_key(item.name)
    if seen.get(key) is some(first) { return items[first].name }
    seen[key] = id
  }

  none
}

// What's typed to find an item may have invisible characters that a Name can't, such as a
// left-to-right mark.
pub fn is_name_to_find(typed: Str) -> Bool { is_name(visible_part(typed)) or is_name(typed) }

// Returns the item that a typed name means. A file may list several that differ only in their
// spaces or invisible characters, and then it's the one that's spelled as typed, or else the first.
pub fn Breakdown.find(self, typed: Str) -> Id? {
  key = typed_key(typed)
  var first: Id? = none
  for id, item in @items {
    if typed_key(item.name) != key { continue }
    if unicode.name_key(item.name) == unicode.name_key(typed) { return id }
    if first is none { first = id }
  }

  first
}

// Returns the items that have what's typed somewhere in their names.
pub fn Breakdown.find_similar(self, typed: Str) -> List<Id> {
  visible = visible_part(typed)
  var similar = List<Id>()
  for id, item in @items {
    if text_search.contains(visible_part(item.name), visible) { similar.push(id) }
  }

  similar
}

// Refuses a name for the item `id`, which may be a new one, if it's blank or would mean another
// item. An item may keep a blank name that it has from a file.
pub fn Breakdown.check_name(self, id: Id, name: Str) fails Refusal {
  if shows_as_blank(name) and @items.get(id)?.name != name { fail Refusal.blank_name }
  if @find(name) is some(other) and other != id { fail Refusal.name_taken(@items[other].name) }
}

pub fn shows_as_blank(name: Str) -> Bool { visible_part(name).is_empty() }

// This ignores case, the number and kind of spaces between words, and invisible characters.
fn typed_key(name: Str) -> Text {
  unicode.name_key(unicode.words(visible_part(name)).join(" "))
}

// Drops the characters that Unicode calls default ignorable, and then any space at either end.
fn visible_part(name: Str) -> Text {
  if name.is_ascii() { return unicode.trim(name) }  // This runs on every name as the user types.

  var visible = ""
  for char in name.chars {
    if not unicode.is_default_ignorable(char) { visible.push_char(char) }
  }

  unicode.trim(visible)
}
