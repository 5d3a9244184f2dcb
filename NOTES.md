# Notes

## Open questions about the spec
None.

## Rules that must always hold
1. Stock is counted once, however many branches use the part.
2. A finished subassembly on the shelf that isn't marked "to check" is used before its parts: I
   never assemble or buy for one that I already have.
3. If I follow the lists I never run short, and I buy the fewest whole packs that cover the shortage.
   The cost is what those packs cost.
4. Regrouping never changes how many of each part go into one bicycle. If that would take a
   fraction, it's refused and nothing changes.
5. No assembly contains itself, at any depth.
6. My work is never lost without my being told, and a file that can't be read is never overwritten.
   If I've made a change, the editor never ends quietly unless the file holds my work, and it never
   overwrites someone else's change.
7. A change does only what I asked. What I didn't retype, the other items and lines, and the order
   stay as they were, apart from the marks of rule 8. A delivery, a build, taking apart or a
   handover changes only the counts that it's about, and a handover the order too.
8. The lists never rely on a finished assembly that an edit has left lacking a part, until I count
   it again, even after I quit and reopen. There's one limit: the editor can't know how an old one
   was built, so an unmarked assembly that taking apart puts back counts as complete by today's
   breakdown. I'm told so, and to check what went back against what really came off.
9. Marking never changes a stock count.
10. A build never makes or loses a part. For each bought part, the loose ones plus those inside
    finished assemblies, by today's breakdown, come to the same before and after. No count goes
    below 0.
11. Recording a build of no more than Assemble lists never changes what I have to buy.
12. A build or a handover never uses stock that's marked to check, and a build never adds to it.
13. Taking apart never makes or loses a part, counted as in rule 10.
14. Taking apart never leaves me more to buy: no part has more packs, even one with no price.
15. Deleting an item never drops stock. It's refused while there's any on the shelf, marked or not.
16. No typed name makes a new item that differs from a listed one only by invisible characters.

## Other rules
- A file has one finished product, and those on the shelf count toward the order.
- A change marks the product, and assemblies that aren't in use, like any others. Its warning names
  the assemblies that are set aside, even if an earlier change marked them. One that isn't marked,
  and is changed but needs no more of any bought part, is named as counting as complete.
- Assemble and Buy say how many different assemblies are marked, used or not, and not how many of
  them are on the shelf. The printout lists them in order of name.
- Only `s`, even with the same number, or a stock count typed into the edit form clears a mark. Undo
  and redo restore marks.
- The file has `"to_check": true` on a marked assembly only. On a count of 0 it's dropped, and on a
  bought part the file is refused, whatever its count.
- Quantities, stock counts and pack sizes are whole numbers. Count cable or tape in a small unit.
- Typed numbers have no sign, exponent or thousands mark. A count replaces the old one, so +50 is
  refused.
- An assembly is always built and a part is always bought. One can't be turned into the other.
- A typed name is the same as a listed one if they differ only in case, in the number or kind of
  spaces between words, or by invisible characters (Unicode's default ignorable ones), which don't
  separate words. A new name is kept as it's typed. It's refused if it has nothing but those and
  spaces, or has a control character or a mark that changes the direction of text.
- A file may list names that show as blank, or differ only in spaces or invisible characters, but
  not just in case. A typed name then means the one that's spelled the same, apart from case, or
  else the first. Renaming is refused if it means another item.
- Lists are in order of name, except that each assembly to build comes after those that go into it.
- A price is for a whole pack, with at most two decimals and no currency. A part with no price is
  still on the shopping list, and the total says how many such parts it leaves out.
- An assembly is the same wherever it's used, so a change inside it applies to every use. A move
  divides by the number of the target in the whole product. Dissolving affects only the one use.
- A regrouping that changes the shopping list for the current order says which finished stock is
  the cause.
- An assembly that's used in several branches is shown open in one of them at a time.
- An assembly that's left with no contents stays, marked "(empty)", and is built from nothing.
- An item that's removed from the tree, or dissolved, stays on the Stock tab until it's deleted.
  The lists don't use its stock, and never plan to take a finished assembly apart.
- `p` on an assembly, `b` or `t` on a bought part or a marked assembly, and `h` on a marked product
  are refused at the key, with no form. Like the other keys that edit, they and `P` are off during a
  move. `t` on an assembly with none on the shelf still opens its form.
- A subassembly has one count and one mark, so any that taking apart adds to a marked count are set
  aside too. If that would leave more to buy (rule 14), it's refused until that stock is counted.
- A build's form shows what would be built along the way even if parts are short. Enter names the
  short parts.
- Any sentence on the screen that lists items gives the first eight in order of name, and then how
  many more. That goes for where an item is used, similar names and what taking apart put back too.
- At 80 by 24, messages leave room for three rows of the table, with the selected one among them. One
  that doesn't fit loses its middle, shown as "…". A form or the help still opens over the table.
- A build warns, with the new total, if any part has more packs to buy, even one with no price.
- A change, or a file, is refused if a count or a cost in cents wouldn't fit in 63 bits. That goes
  for the number of each item that a build takes too, so the most that its form shows stops there.
- A file with a field that the editor doesn't know is refused, since a save would drop it. So is one
  whose contents aren't spelled exactly as those items are listed.
- If something else changes the file while it's open, the editor doesn't overwrite it. While a save
  is failing, the screen says NOT SAVED and it's tried again. If it still fails at the end, the work
  is printed as JSON, goes to no second file, and the exit code is 1.
- A change that I've undone still counts as a change when the editor ends. The file holds my work
  only if it's as it was saved, byte for byte, so one that's just been reformatted doesn't.
- Undo goes back as far as when the file was opened. A change that's redone repeats its warning.
  A form that changes nothing, even if the same values are retyped, says so and leaves undo and redo
  as they were.
