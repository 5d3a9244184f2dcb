// How a sentence lists items: the first eight in order of name, and then how many more there are.
import unicode
import ./demand { Count }

const most_names = 8

// Some number of one item, which reads as "3 × Bolt".
pub data Amount { count: Count, name: Text }

pub fn of_amounts(amounts: [Amount]) -> Text {
  of(amounts, amount => amount.name, amount => "{amount.count} × {amount.name}")
}

// Each entry is about the item that `name_of` gives, and reads as `describe` gives it.
pub fn of<T: Copy>(entries: [T], name_of: fn(T) -> Str, describe: fn(T) -> Text) -> Text {
  if entries.is_empty() { return "nothing" }

  sorted = entries.sorted_by(entry => unicode.name_key(name_of(entry)))
  named = sorted.first_items(most_names).map(entry => describe(entry)).join(", ")
  if entries.size > most_names { "{named}, and {entries.size - most_names} more" } else { named }
}
