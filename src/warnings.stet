// What the user is told to look into after a command.
import ./breakdown { Breakdown }
import ./builds
import ./edits
import ./job { Job }
import ./levels { Id }
import ./listing { Amount }
import ./sheets

// Names the finished stock that was built before a change to where `item` is used. An assembly that
// an earlier change left to check doesn't count as complete, whatever this one did.
pub fn outdated_stock(before: Breakdown, after: Breakdown, item: Id) -> Text? {
  outdated = edits.outdated_stock(before, after, item)
  to_check = outdated.filter(id => after.items[id].to_check)
  complete = outdated.filter(id => not after.items[id].to_check)
  var lines = List<Text>()
  if not to_check.is_empty() {
    lines.push("To check, and set aside until counted: {stock_of(after, to_check)}.")
  }

  if not complete.is_empty() {
    stock = stock_of(after, complete)
    lines.push("Check the shelf: {stock} built the old way will count as complete.")
  }

  if lines.is_empty() { none } else { lines.join("\n") }
}

fn stock_of(parts: Breakdown, ids: [Id]) -> Text {
  listing.of_amounts(parts.amounts(ids, id => parts.items[id].stock))
}

// Names the finished ones that the order stops using once a use of `group` is dissolved.
pub fn stranded_stock(before: Job, after: Job, group: Id) -> Text? {
  item = before.parts.items[group]

  // If it's still used elsewhere, that may take fewer from the shelf than the order did before.
  stranded = if after.parts.per_product[group] == 0 {
    item.stock
  } else {
    before.plan.supplies[group].from_shelf - after.plan.supplies[group].from_shelf
  }

  if stranded <= 0 { return none }
  "Check the shelf: {stranded} × {item.name} won't be used now, nor the parts inside."
}

pub fn more_to_buy(job: Job) -> Text { "That leaves more to buy. {sheets.total_line(job)}" }

// The editor can't know how an older assembly was built, so the user has to compare what came off
// it with what was `put_back`. `joining` is the part of that which has joined stock to check.
pub fn taken_apart(before: Breakdown, after: Breakdown, put_back: [Id], joining: [Amount]) -> Text {
  gained = listing.of_amounts(builds.gains(before, after, put_back))
  var warning = "Put back: {gained}.\nCheck that against what really came off."
  if put_back.any(id => after.is_assembly(id) and not after.items[id].to_check) {
    warning += "\nUnmarked assemblies among them count as complete by today's breakdown."
  }

  if not joining.is_empty() {
    joined = listing.of_amounts(joining)
    warning += "\nAdded to stock to check, and set aside until counted: {joined}."
  }

  warning
}
