# Parts Breakdown Editor

A full-screen terminal program that keeps a tree of assemblies and parts, and turns an order for
some bicycles into lists of what to assemble and what to buy, with the cost. Finished subassemblies
on the shelf are used before their parts.

    stet release -o out/breakdown
    cp examples/cargo-bicycle.json bike.json
    out/breakdown bike.json            # edit it; a file that doesn't exist starts empty
    out/breakdown bike.json --print    # print the two lists

Each change is saved as you make it. The file is JSON, laid out as in the example: the first item is
the finished product, an item with `contains` is an assembly, and any other is bought.

If you've made a change, the editor looks at the file again as it ends. A missing file is saved
again. One that holds something else, or can't be read, is left alone: your work is printed with the
reason, and the exit code is 1, unless a signal ended the editor.

## Keys

| Key | What it does |
|-|-|
| `1` to `4`, Tab | Show the breakdown, the stock, what to assemble or what to buy |
| Arrows | Move, and close or open an assembly |
| `o` | Set the number to build |
| `s`; `e` or Enter | Enter an item's stock count; edit its name, stock, pack size and price |
| `a`, `A` | Add a part, or an assembly. A name that's already listed means that same item |
| `n`, `d` | Change the number on a line, or remove the line. On the Stock tab, `d` deletes an unused item that has none on the shelf |
| `m` | Move some or all of a line: put the cursor on another assembly, and press Enter |
| Space, `g` | Mark lines, and pull them out into a new subassembly |
| `x` | Dissolve a subassembly into its parent |
| `p`, `P` | Receive packs and loose pieces of a bought part, or the whole shopping list |
| `b` | Record a build of an assembly |
| `h` | Hand over finished products |
| `t` | Take finished assemblies apart, and put their contents back on the shelf |
| `u`, `r`, `?`, `q` | Undo, redo, help and quit |

`m`, `g` and `x` regroup. Moving 6 bolts from the bicycle into its 2 brake sets puts 3 in each, and
moving 5 is refused.

## From shopping list to handover

The example has an order for 5 bicycles. Each step below is saved, and is one step of undo.

1. **Buy.** Press `4`. The list has 17 parts, and costs 3,369.70.
2. **Receive.** The spokes come first. Select Spoke, press `p`, and press Enter to take the 2 packs
   that it offers, or type the packs and loose pieces that really came. There are now 320. When the
   rest arrives, press `P`, which shows 16 parts and 3,313.70, and then Enter. There's nothing left
   to buy.
3. **Build.** Press `3`, select Cargo bicycle and press `b`. The form offers 5, shows that 5 is the
   most that the shelf has the parts for, and lists what would be built along the way, from 7 brake
   sets to 5 rear wheels. Press Enter. There are 5 bicycles, what went into them is off the shelf,
   and both lists are empty. Recording each row of Assemble from the top gives the same counts.
4. **Hand over.** Press `h`, type 2 and press Enter. That leaves 3 bicycles, and an order for 3.

A build uses finished subassemblies first, and makes the rest along the way from their own contents.
If any bought part is short, the whole build is refused, and the form says what's missing. You may
build more than the order needs, and you're warned if that leaves more to buy. A handover can't take
more than the shelf has, and the order stops at 0.

## Taking assemblies apart

Select an assembly on any tab, press `t`, and type how many you took apart. They come off its count,
and their contents go back on the shelf. In the example, taking 2 of the 3 brake sets apart gives
back 2 calipers, 2 rotors and 16 bolts. It's saved, and is one step of undo.

It goes down one level, so a bicycle gives wheels and not spokes. It works on the product, and on an
assembly that isn't in use, which you'll find on the Stock tab. More than the shelf has is refused.
The lists never plan to take anything apart.

The editor can't know how an old one was built, so what goes back is what today's breakdown says.
The message names it, with the numbers: check that against what really came off. An assembly that
goes back counts as complete by today's breakdown, unless it's marked. If you've since moved the
saddle into the cargo box, a bicycle gives a box that counts as having its saddle, so keep the two
together, and don't count that saddle as a loose one.

## Finished stock to check

If a change makes an assembly need more of some bought part, at any depth, the finished ones on the
shelf are marked "to check". Their count is kept and shown as `1?`, but the lists don't use them,
and the printout names them at its end. Press `s` and enter how many are complete by today's
breakdown. In the file, the mark is `"to_check": true`.

A build doesn't use them either, and makes new ones along the way. Until you count it, `b` and `t`
are refused on a marked assembly, and `h` on a marked product.

If taking something apart adds to a marked count, those are set aside with the rest, and you're
warned. If that would leave more to buy, it's refused until you've counted the marked ones.

There are two limits:
- A count is taken on trust. The editor can't see whether the ones that you count are complete.
- Changes that you make to the file by hand mark nothing.

## What's proved

All of these rules share three limits:
- They take each finished assembly that isn't marked to hold just what today's breakdown says. If
  one was built to an older design, taking it apart can leave counts that differ from your shelf.
- They start from a form's answers, and end at the numbers. The keys, reading what you type, finding
  an item by its name, the screen and the printout's text are only tested.
- They don't rule out a crash, or a refusal of something that should be allowed.

A *job* below is what one file holds: the breakdown, the stock counts and the order.

For every plan that the editor works out (src/demand.stet and src/plan.stet):
- An item's need is added up over all of its branches, and its stock is taken from that once.
  None is taken of an assembly that's marked to check, and all other stock is used first.
- Only the assemblies that the shelf can't supply call for their parts, and no other way of filling
  the order could assemble fewer of anything, or have a smaller shortage of any part.
- What's on the shelf, built and bought covers all that's used. Each purchase is the fewest whole
  packs that cover the shortage, and the total is the cost of all the packs that have a price.
- The plan is the one for the current breakdown and order.
- The lists have one row for each assembly to build and each part to buy, and no assembly comes
  before one that goes into it. Every part to buy that has no price is counted beside the total.

For every regrouping (src/regroup.stet, and on through src/commands.stet and src/app.stet):
- Moving, pulling out and dissolving keep the number of each bought part per product, the stock
  counts and the order. The shopping list can still change, if there's finished stock.
- A regrouping that needs a fraction is refused.
- The parts go where you asked, and every other line is left alone.

For every delivery, build and handover (src/shelf.stet, src/builds.stet and src/commands.stet):
- A delivery adds just its packs and loose pieces to that part's count, and `P` adds just the packs
  on the shopping list. A handover takes its number from the product's count and from the order,
  which stops at 0. None of these, nor a build, changes a line, a name, a pack, a price or a mark.
- A build adds its number to that assembly's count. It uses finished subassemblies first, makes just
  the rest along the way, and takes what went into them all off the shelf. No count goes below 0.
- A build never makes or loses a part: the loose ones plus those inside finished assemblies, by
  today's breakdown, come to the same before and after.
- A build of no more than Assemble lists leaves each part's shortage, packs and cost as they were.
- Stock that's marked to check keeps its count through a build, and is never handed over.
- `p` offers the packs that Buy lists, `b` the number that Assemble lists, and `h` the order or the
  product's count, whichever is less. All else that the forms and warnings show is only tested.

For taking apart (src/builds.stet and src/commands.stet):
- It takes its number off that assembly's count, and adds just their direct contents to the shelf.
  No other count changes, nor a line, a name, a pack, a price, a mark or the order.
- It never makes or loses a part, counted by today's breakdown as for a build.
- It never leaves more packs of any part to buy, or a higher total. Where it adds to a marked count,
  that's checked on every call, and it's refused if the check fails. Elsewhere it needs no check.
- A bought part, a marked assembly and more than the shelf has are refused. The form offers 0.

For every command (src/edits.stet, src/commands.stet and src/app.stet):
- It makes the change that its form's answers ask for, and no other, apart from marking stock to
  check. Only setting the order or a handover changes the order.
- Only editing an item changes its name, pack or price. Its count changes only when you count or
  edit it, or record a delivery, a build, a handover or taking apart.
- Deleting an item never drops stock, and leaves every other assembly with the same contents.
- Adding, moving or changing a quantity can mark stock to check. Which assemblies they mark is only
  tested. No other command marks anything. That's proved of all but `e`: no proof or test checks
  that editing one item doesn't mark another.
- Counting an item clears its mark, and so does typing a count into its edit form. No other command
  does, though undo and redo restore marks as they were.
- When you edit or count an item, or change a quantity or the order, a field that you leave alone
  keeps its value.
- A command that's refused, or that changes nothing, leaves the job, undo and redo as they were. Any
  other takes effect. Undo then brings back the job before it, and redo the one after.

For the file (src/job.stet, src/storage.stet and src/main.stet):
- A saved file never opens with a different order, items, marks or quantities. That it opens at all
  is only tested.
- The editor starts with the job in the file, and `--print` prints that job's lists. A file that
  can't be read, or isn't a job, is refused before anything is saved.
- A change counts as unsaved until a save of the editor's job succeeds. When the screen ends, a last
  step saves an unsaved job to the file that was opened, or else prints it and the program fails.
  After any change, that step succeeds only if it saves the job, or finds that the file holds it.
  That this step and the saves along the way are given the job that's on the screen is only tested.
- A save is refused unless the file is missing, or holds what the editor read at the start or has
  tried to write. The editor writes files in no other way. The standard library's `io.update` is
  trusted to do the replacing, and can miss another program's write in the instant before it.

These are checked at every change and whenever a file is read, and it's proved that nothing skips
the check: no assembly contains itself, only assemblies have contents, and no name is listed twice,
nor any item twice in one assembly. For names, the proof covers only those spelled exactly alike.

## What's only tested

- That plans, edits and regroupings are refused only when they should be. Plans, additions,
  regroupings and the two lists are compared with slow models, on generated breakdowns.
- That deliveries, builds and handovers are refused only when they should be. The missing parts,
  what's shown as built along the way and the most that can be built are compared with a worker who
  builds one at a time. A build warns just when some part has more packs to buy.
- That taking apart is refused only when it should be, and says so just when it adds to a marked
  count. That's compared with taking them apart one at a time. What it says went back is compared
  with the counts that changed.
- The text of the lists and the tree, their order by name, and that case, stray spaces and invisible
  characters don't count in a typed name. Each character that Unicode calls default ignorable is
  tried.
- The keys: that each starts the right command on the selected item, and that Esc cancels it.
- That a change marks just the finished stock that then lacks a part. That's compared with a slow
  count after each kind of change. Another test follows what's really in each finished assembly
  through runs of edits, counts and reopenings, and checks that the lists never rely on one that
  lacks a part.
- How marks are shown and printed.
- That each sentence on the screen lists at most eight items, and that at 80 by 24 no message hides
  the selected row, whatever is typed and however long the names.
- The warnings about finished stock, which are compared with a slow count after each kind of change.
  No regrouping changes the shopping list without one, and redo repeats it.
- That the preview of a move agrees with the move.
- When saves happen, the NOT SAVED message, and what a failing disk, a power cut, a signal or two
  editors on one file leave behind.
- Size: test/large.py runs each command on a breakdown 20,000 items wide, and on one as deep,
  and sets aside 20,000 assemblies at once.
