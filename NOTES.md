# Notes

## Open questions about the spec
None.

## Rules that must always hold
1. Stock is counted once, however many branches use the part.
2. A finished subassembly on the shelf that isn't marked "to check" is used before its parts: I
   never assemble or buy for one that I already have.
3. If I follow the lists I never run short, and I buy the fewest whole packs that cover the shortage.
   The cost is what those packs cost.
4. Regrouping never changes how many of each part go into one bicycle. If that would take a
   fraction, it's refused and nothing changes.
5. No assembly contains itself, at any depth.
6. My work is never lost without my being told: after a change, the editor ends quietly only if the
   file holds my work. It never overwrites someone else's change, or a file that it can't read.
7. A change does only what I asked. What I didn't retype, the other items and lines, and the order
   stay as they were, apart from the marks of rule 8, which never change a count. A delivery, a
   build, taking apart or a handover changes only the counts that it's about, and a handover the
   order too.
8. A finished assembly that an edit has left lacking a part is marked to check until I count it
   again, even after I quit and reopen. The lists, a build and a handover never use marked stock,
   and a build never adds to it. There's one limit: the editor can't know how an old one was built,
   so an unmarked assembly that taking apart puts back counts as complete by today's breakdown. I'm
   told so, and to check what went back against what really came off.
9. Neither a build nor taking apart makes or loses a part. For each bought part, the loose ones plus
   those inside finished assemblies, by today's breakdown, come to the same before and after. No
   count goes below 0.
10. Recording a build of no more than Assemble lists never changes what I have to buy.
11. Taking apart never leaves me more to buy: no part has more packs, even one with no price.
12. Deleting an item never drops stock. It's refused while there's any on the shelf, marked or not.
13. No typed name makes a new item that differs from a listed one only by invisible characters.

## Other rules

### The tree and the lists
- A file has one finished product, and those on the shelf count toward the order.
- Assemble lists the deepest level first, and each level in order of name. An assembly's level is
  the length of the longest chain of assemblies above it. Every other list is in order of name.
- A part with no price is still on the shopping list.
- An assembly can't be turned into a bought part, nor a part into an assembly.
- An assembly is the same wherever it's used, so a change inside it applies to every use. A move
  divides by the number of the target in the whole product. Dissolving affects only the one use.
- An assembly that's used in several branches is shown open in one of them at a time.
- An assembly that's left with no contents stays, shown as "(empty)", and is built from nothing.
- An item that's removed from the tree, or dissolved, stays on the Stock tab until it's deleted.
  The lists don't use its stock.
- A regrouping that changes the shopping list for the current order says which finished stock is
  the cause.

### Stock to check
- A change marks the product, and assemblies that aren't in use, like any others. Its warning names
  the assemblies that are set aside, even if an earlier change marked them. One that isn't marked,
  and is changed but needs no more of any bought part, is named as counting as complete.
- Assemble and Buy say how many different assemblies are marked, used or not, and not how many of
  them are on the shelf.
- Only `s`, even with the same number, or a stock count typed into the edit form clears a mark. Undo
  and redo restore marks.

### Recording work
- `p` on an assembly, `b` or `t` on a bought part or a marked assembly, `h` on a marked product and
  `P` with nothing to buy are refused at the key, with no form. `t` opens its form even if the shelf
  has none. It offers 0, and `h` offers the order or the product's count, whichever is less.
- `p` offers the packs that Buy lists, and `b` the number that Assemble lists.
- A build's form shows what would be built along the way even if parts are short.
- A build's warning of more to buy gives the new total, and comes even if the part has no price.

### Numbers and names
- Quantities, stock counts and pack sizes are whole numbers. Count cable or tape in a small unit.
- Typed numbers have no sign, exponent or thousands mark. A count replaces the old one, so +50 is
  refused.
- A price has at most two decimals, and no currency.
- A change, or a file, is refused if a count or a cost in cents wouldn't fit in 63 bits. That goes
  for the number of each item that a build takes too, so the most that its form shows stops there.
- A typed name is the same as a listed one if they differ only in case, in the number or kind of
  spaces between words, or by invisible characters (Unicode's default ignorable ones), which don't
  separate words. A new name is kept as it's typed. It's refused if it has nothing but those and
  spaces, or has a control character or a character that changes the direction of text.
- A file may list names that show as blank, or differ only in spaces or invisible characters, but
  not just in case. A typed name then means the one that's spelled the same, apart from case, or
  else the first. Renaming is refused if it means another item.

### The screen and undo
- Any sentence on the screen that lists items gives the first eight in order of name, and then how
  many more.
- At 80 by 24, messages leave room for three rows of the table, with the selected one among them. One
  that doesn't fit loses its middle, shown as "…". A form or the help opens over the table.
- The keys that edit or record work are off during a move.
- Undo goes back as far as when the file was opened. A change that's redone repeats its warning.
  A form that changes nothing, even if the same values are retyped, says so.

### The file
- `"to_check": true` is saved on a marked assembly only. On a count of 0 it's dropped, and on a
  bought part the file is refused, whatever its count.
- A file with a field that the editor doesn't know is refused, since a save would drop it. So is one
  whose contents aren't spelled exactly as those items are listed.
- While a save is failing, the screen says NOT SAVED and why, and it's tried again every 3 seconds.
- A change that I've undone still counts as a change when the editor ends. The file holds my work
  only if it's as it was saved, byte for byte, so one that's just been reformatted doesn't.
