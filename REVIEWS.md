# Reviews

## 2027-01-06, of 346a24c

No bug found. These were all run through the built program, in a terminal:
- 600 random runs of up to 40 commands, with undo and redo, on breakdowns with shared parts and
  subassemblies. The saved file, its marks, both lists and the total agreed with a separate model.
- 300 runs of 500 random keys, with pastes, odd characters and 63-bit numbers, on screens from 1 by
  1 up. None panicked, and each left a file that opens.
- Files that are empty, cut short, doubled or piped in, or that have a repeated or unknown field, a
  cycle or an odd number. Also links, a missing folder, two editors on one file, a file that's
  changed or removed while open, Ctrl-C, and closing the terminal just after a change.
- 20,000 items. Pulling out 300 lines takes 2 s, and 300 counts with 150 undos take 9 s.

### Gaps for the owner to decide
Each follows from a ticket, README.md or NOTES.md, but could hurt. The worst is first, and each
starts from the example.

1. **Taking apart can give an unmarked subassembly that lacks a part.** Count 1 of Cargo bicycle and
   0 of Cargo box, move Saddle into Cargo box, and take the bicycle apart. Nothing warns, and the
   shelf has 1 complete box and 0 saddles, though the saddle really came off loose. Count that
   saddle, and Buy lists 3, which makes 4 saddles for 5 bicycles. The ticket asks for today's
   breakdown, and README.md says to keep the two together, but rule 8 in NOTES.md has no such
   exception. Should `t` warn, or mark the box?
2. **Taking apart doesn't give back a part that has since been moved out.** Move Brake caliper from
   Brake set into Cargo bicycle, and take all 3 brake sets apart. Their calipers aren't counted: the
   shelf has 2 where there are really 5, and the total is 3,448.70. In the other order it's 3,369.70.
   The move warns, but `t` doesn't. It's the same 79.00 that the ticket complains of. Should `t`
   name what it put back?
3. **Work that can't be saved is lost with the terminal.** Add a blank line to the file while it's
   open, and set the order to 7. The screen says NOT SAVED, and no key can save elsewhere. Close the
   terminal, and the printed copy goes nowhere, so the order is still 5.
4. **A file that's replaced or removed after the last change goes unnoticed.** Set the order to 7,
   copy the example over the file or delete it, and press `q`. The editor exits with 0 and says
   nothing, though it held the only copy. Should it look at the file before it quits (rule 6)?
5. **Counts and edits by hand are taken on trust.** Move Saddle into Cargo box, and press `s` and
   Enter on the box, or make that move in the file. Buy then has 4 saddles for 5 bicycles. A file
   that lists both "Bolt M6" and "Bolt  M6" (two spaces) has two parts, each with its own stock.
6. **Undo has no limit on memory.** At 20,000 items each change keeps about 3 MB, so 300 counts took
   946 MB.

### What's called proved
README.md said that only adding, moving or changing a quantity can mark stock to check. The claims
let editing an item mark any other. In a scratch copy where `e` also marked the product, all five
claims of `Command.run` were still proved, and all 214 tests passed. The committed code doesn't do
that. An exact claim on the other items, like the one for counting, would close the gap.
