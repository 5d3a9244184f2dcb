# Reviews

## 2027-01-06, of 346a24c

No bug found. These were all run through the built program, in a terminal:
- 600 random runs of up to 40 commands, with undo and redo, on breakdowns with shared parts and
  subassemblies. The saved file, its marks, both lists and the total agreed with a separate model.
- 300 runs of 500 random keys, with pastes, odd characters and 63-bit numbers, on screens from 1 by
  1 up. None panicked, and each left a file that opens.
- Files that are empty, cut short, doubled or piped in, or that have a repeated or unknown field, a
  cycle or an odd number. Also links, a missing folder, two editors on one file, a file that's
  changed or removed while open, Ctrl-C, and closing the terminal just after a change.
- 20,000 items. Pulling out 300 lines takes 2 s, and 300 counts with 150 undos take 9 s.

### Gaps for the owner to decide
Each follows from a ticket, README.md or NOTES.md, but could hurt. The worst is first, and each
starts from the example.

1. **Taking apart can give an unmarked subassembly that lacks a part.** Count 1 of Cargo bicycle and
   0 of Cargo box, move Saddle into Cargo box, and take the bicycle apart. Nothing warns, and the
   shelf has 1 complete box and 0 saddles, though the saddle really came off loose. Count that
   saddle, and Buy lists 3, which makes 4 saddles for 5 bicycles. The ticket asks for today's
   breakdown, and README.md says to keep the two together, but rule 8 in NOTES.md has no such
   exception. Should `t` warn, or mark the box?
2. **Taking apart doesn't give back a part that has since been moved out.** Move Brake caliper from
   Brake set into Cargo bicycle, and take all 3 brake sets apart. Their calipers aren't counted: the
   shelf has 2 where there are really 5, and the total is 3,448.70. In the other order it's 3,369.70.
   The move warns, but `t` doesn't. It's the same 79.00 that the ticket complains of. Should `t`
   name what it put back?
3. **Work that can't be saved is lost with the terminal.** Add a blank line to the file while it's
   open, and set the order to 7. The screen says NOT SAVED, and no key can save elsewhere. Close the
   terminal, and the printed copy goes nowhere, so the order is still 5.
4. **A file that's replaced or removed after the last change goes unnoticed.** Set the order to 7,
   copy the example over the file or delete it, and press `q`. The editor exits with 0 and says
   nothing, though it held the only copy. Should it look at the file before it quits (rule 6)?
5. **Counts and edits by hand are taken on trust.** Move Saddle into Cargo box, and press `s` and
   Enter on the box, or make that move in the file. Buy then has 4 saddles for 5 bicycles. A file
   that lists both "Bolt M6" and "Bolt  M6" (two spaces) has two parts, each with its own stock.
6. **Undo has no limit on memory.** At 20,000 items each change keeps about 3 MB, so 300 counts took
   946 MB.

### What's called proved
README.md said that only adding, moving or changing a quantity can mark stock to check. The claims
let editing an item mark any other. In a scratch copy where `e` also marked the product, all five
claims of `Command.run` were still proved, and all 214 tests passed. The committed code doesn't do
that. An exact claim on the other items, like the one for counting, would close the gap.

## 2027-01-06, second review, of 8534725

No bug found. This one looked at what the screen shows, and at cases that the first doesn't list.
All were run through the built program, in tmux or with `--print`:
- 720 random steps of folding, paging, resizing, changing tabs and editing, and scrolling through
  148 items with narrow and wide numbers. Over 22,000 rows on the screen agreed with a separate
  model of the saved file. After each random step, `s` opened on the highlighted item.
- 26 pasted names, with quotes, backslashes, the file's own field names, two spellings of an accent,
  Japanese, emoji and 5,000 letters. Also pasted numbers and prices, such as `1,200`, `12,50` and `.5`.
- Files with a part twice in one `contains`, nulls, a fraction of a cent, a byte-order mark, or text
  in UTF-16 or Latin-1.
- SIGTERM, SIGINT and SIGQUIT just after a change, SIGKILL during later typing, and Ctrl-Z followed
  by `fg` or by closing the terminal. Each kept the change. A save that met a limit on file size left
  the old file whole and printed the work. NOT SAVED cleared once a changed file was put back.
- 100,000 lines, in 200 assemblies that share 2,000 parts. Adding, moving, dissolving and building
  each took under half a second.

### Gaps for the owner to decide
The worst is first. Each starts from the example, on a screen of 80 by 24.

1. **Deleting an item drops its stock with no warning.** Dissolve Brake set, and press `d` on it on
   the Stock tab. It says only "Deleted Brake set.", and the 3 finished ones are gone, for good once
   you quit. The total stays at 3,448.70, where taking them apart first gives 3,369.70. Tidying up
   can lead there: remove Brake rotor from the bicycle after dissolving, and deleting it is refused
   as "still used in Brake set", which the tree no longer shows. Should `d` warn when there's stock?
2. **A long warning hides the table, and is cut short.** Add 50 assemblies to the bicycle, Bracket
   assembly 0 to 49, each with 1 of Brake set inside and 2 on the shelf. Add a new part to Brake set.
   The warning leaves no row of the tree or of Buy on the screen, and its last names can't be read.
   The keys still act on the hidden cursor. Esc brings the rows back, but nothing says so. Should it
   give eight names and then how many more, as a build does?
3. **A long form hides its refusal.** Add 3 each of 40 parts to the bicycle, Washer DIN 125 A2 M0 to
   M39. Mark them all, press `g`, and ask for 2 of Bag. It's rightly refused, but Enter seems to do
   nothing, since the reason is off the screen until you press Page Down. With 30 parts it shows.
4. **An invisible character can still make a second part.** Add "Bolt M6" to Drivetrain, pasted with
   U+FEFF in front, as from the start of an exported file. The form says "A new item", with nothing
   similar, and Buy then has two rows that read Bolt M6, one with no stock or price. NOTES.md says
   that zero-width spaces don't count, but that's only U+200B, as its ticket asked. A name that's
   just U+200B is accepted too, and shows as blank.
5. **Assemble is in order of level and then of name, which isn't quite what NOTES.md says.** Pull
   Spoke out of Rear wheel into Hub kit. Hub kit is listed first, above Brake set. By NOTES.md it
   would come between Front wheel and Rear wheel. Either order can be built from the top, and a
   test's title suggests that this one is meant. Should NOTES.md say so?
