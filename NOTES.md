# Notes

## Open questions about the spec
- **Do finished subassemblies on the shelf change when their breakdown does?** If a brake rotor is
  moved into Wheel, the wheels already built have no rotor. The editor can't know whether the owner
  will fit one, so it leaves the count alone, counts them as complete, and says which ones to check.
  That includes any that the product doesn't use just then, since they can be put back. The warning
  isn't saved or printed, so an owner who ignores it can run short, against rule 3: with ten such
  wheels, an order for five bicycles buys no rotors. The alternatives are to refuse the change while
  any are on the shelf, or to mark them in the file and on the lists until they're counted again.
- **Is there more than one kind of bicycle?** A file has one finished product. Another model needs a
  file of its own, and the two don't share stock.
- **Do finished bicycles on the shelf count toward an order?** They do, as "whatever is already
  built". To build a number on top of those, order that many more.
- **When are two spellings one name?** Typed names match whatever their case, but a doubled space,
  or a no-break or invisible one that's pasted in, makes a second item with its own stock. In a
  file, an assembly's contents have to be spelled just as those items are listed, even in case, or
  it's refused. Both could be looser, though some files that open today would then repeat a name.
- **Should work that can't be saved go to a second file?** It's printed at the end, so it's lost if
  the terminal is closed while the screen says NOT SAVED.

## Rules that must always hold
1. Stock is counted once, however many branches use the part.
2. A finished subassembly on the shelf is used before its parts: I never assemble or buy for one
   that I already have.
3. If I follow the lists I never run short, and I buy the fewest whole packs that cover the shortage.
   The cost is what those packs cost.
4. Regrouping never changes how many of each part go into one bicycle. If that would take a
   fraction, it's refused and nothing changes.
5. No assembly contains itself, at any depth.
6. My work is never lost without my being told, and a file that can't be read is never overwritten.
7. A change does only what I asked. What I didn't retype, the other items and lines, and the order
   stay as they were.

## Other rules
- Quantities, stock counts and pack sizes are whole numbers. Count cable or tape in a small unit.
- Typed numbers have no sign, exponent or thousands mark. A count replaces the old one, so +50 is
  refused.
- An assembly is always built and a part is always bought. One can't be turned into the other.
- Names that differ only in case are the same name. Lists are in order of name, except that each
  assembly to build comes after those that go into it.
- A price is for a whole pack, with at most two decimals and no currency. A part with no price is
  still on the shopping list, and the total says how many such parts it leaves out.
- An assembly is the same wherever it's used, so a change inside it applies to every use. A move
  divides by the number of the target in the whole product. Dissolving affects only the one use.
- A regrouping that changes the shopping list for the current order says which finished stock is
  the cause.
- An assembly that's used in several branches is shown open in one of them at a time.
- An assembly that's left with no contents stays, marked "(empty)", and is built from nothing.
- An item that's removed from the tree, or dissolved, stays on the Stock tab until it's deleted.
  Its stock isn't used, and finished assemblies are never taken apart for their parts.
- A change, or a file, is refused if a count or a cost in cents wouldn't fit in 63 bits.
- A file with a field that the editor doesn't know is refused, since a save would drop it.
- If something else changes the file while it's open, the editor doesn't overwrite it. While a save
  is failing, the screen says NOT SAVED and it's tried again. If it still fails at the end, the work
  is printed as JSON and the exit code is 1.
- Undo goes back as far as when the file was opened. A change that's redone repeats its warning.
  Confirming a form counts as a change even if nothing was retyped, so nothing can then be redone.
