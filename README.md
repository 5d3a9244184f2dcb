# Parts Breakdown Editor

This program is for a workshop that builds a product, such as a cargo bicycle, from parts and
subassemblies. You tell it what goes into what, what's on the shelf and how many you want to build.
It tells you what to assemble, what to buy and what that will cost, and it uses the finished
subassemblies on the shelf before their parts. It fills the terminal, and reads single keys.

## Try the example

Build the program, copy the example, and print its two lists:

    stet release -o out/breakdown
    cp examples/cargo-bicycle.json bike.json
    out/breakdown bike.json --print

The last command prints this:

    Order: 5 × Cargo bicycle

    To assemble, in this order
    Assembly       Needed  From shelf  To build
    Brake set          10           3         7
    Cargo box           5           1         4
    Drivetrain          5           0         5
    Frame set           5           1         4
    Front wheel         5           2         3
    Rear wheel          5           0         5
    Cargo bicycle       5           0         5

    To buy
    Part            Needed  From shelf  Short  Packs   Of    Cost
    Bolt M5            184          75    109      2  100   19.60
    Bolt M6             56          30     26      1   50    7.40
    Brake caliper        7           2      5      3    2  237.00
    Corner bracket      32          20     12      1   25   32.50
    Crankset             5           1      4      4    1  232.00
    Frame                4           2      2      2    1  840.00
    Front hub            3           1      2      2    1   63.00
    Gear hub             5           0      5      5    1  945.00
    Handlebar            4           0      4      1    5   85.00
    Pedal               10           4      6      3    2   58.50
    Plywood panel       20           7     13      3    6  288.00
    Rim 20 in            3           0      3      2    2   92.00
    Rim 26 in            5           3      2      1    2   52.00
    Saddle               5           0      5      5    1  170.00
    Spoke              288         120    168      2  100   56.00
    Steering rod         4           1      3      2    2  108.00
    Tire 26 in           5           2      3      3    1   83.70

    Total cost: 3,369.70

Five bicycles need 10 brake sets. The shelf has 3, so only 7 call for calipers. You're 5 calipers
short, and they come in packs of 2, so you buy 3 packs.

To edit the breakdown, run `out/breakdown bike.json`. Press `o` to change the order, `3` and `4` to
see the two lists, `?` for help and `q` to quit.

## Begin a breakdown of your own

Run `out/breakdown trailer.json`, or name any other file that doesn't exist yet. It starts with an
empty product called Cargo bicycle. In a form, Tab goes to the next field, and Enter confirms.

1. Press `e`, clear the name with Ctrl-U, type `Trailer` and press Enter.
2. Press `A` to add an assembly. Type `Wheel`, a quantity of `2`, and Enter.
3. Press `a` to add a part to the wheel. Type `Spoke`, a quantity of `32`, and Enter.
4. Press `e` to edit the spoke. Leave its name, and type `40` on the shelf, a pack size of `100` and
   a price of `28`, which is for the whole pack. Press Enter.
5. Press `o`, type `3` and Enter to order three trailers, and press `q`.

`out/breakdown trailer.json --print` then prints this:

    Order: 3 × Trailer

    To assemble, in this order
    Assembly  Needed  From shelf  To build
    Wheel          6           0         6
    Trailer        3           0         3

    To buy
    Part   Needed  From shelf  Short  Packs   Of   Cost
    Spoke     192          40    152      2  100  56.00

    Total cost: 56.00

## Keys

| Key | What it does |
|-|-|
| `1` to `4`, Tab | Show the breakdown, the stock, what to assemble or what to buy |
| Arrows | Move, and close or open an assembly |
| `o` | Set the number to build |
| `s`; `e` or Enter | Enter an item's stock count; edit its name, stock, pack size and price |
| `a`, `A` | Add a part, or an assembly. A name that's already listed means that same item |
| `n`, `d` | Change the number on a line, or remove the line. On the Stock tab, `d` deletes an unused item that has none on the shelf |
| `m` | Move some or all of a line: put the cursor on another assembly, and press Enter |
| Space, `g` | Mark lines, and pull them out into a new subassembly |
| `x` | Dissolve a subassembly into its parent |
| `p`, `P` | Receive packs and loose pieces of a bought part, or the whole shopping list |
| `b` | Record a build of an assembly |
| `h` | Hand over finished products |
| `t` | Take finished assemblies apart, and put their contents back on the shelf |
| `u`, `r`, `?`, `q` | Undo, redo, help and quit |

`m`, `g` and `x` regroup. Moving 6 bolts from the bicycle into its 2 brake sets puts 3 in each, and
moving 5 is refused.

## From shopping list to handover

The example has an order for 5 bicycles. Each step below is saved, and is one step of undo.

1. **Buy.** Press `4`. The list has 17 parts, and costs 3,369.70.
2. **Receive.** The spokes come first. Select Spoke, press `p`, and press Enter to take the 2 packs
   that it offers, or type the packs and loose pieces that really came. There are now 320. When the
   rest arrives, press `P`, which shows 16 parts and 3,313.70, and then Enter. There's nothing left
   to buy.
3. **Build.** Press `3`, select Cargo bicycle and press `b`. The form offers 5, shows that 5 is the
   most that the shelf has the parts for, and lists what would be built along the way, from 7 brake
   sets to 5 rear wheels. Press Enter. There are 5 bicycles, what went into them is off the shelf,
   and both lists are empty. Recording each row of Assemble from the top gives the same counts.
4. **Hand over.** Press `h`, type 2 and press Enter. That leaves 3 bicycles, and an order for 3.

A build uses finished subassemblies first, and makes the rest along the way from their own contents.
If any bought part is short, the whole build is refused, and the form says what's missing. You may
build more than the order needs, and you're warned if that leaves more to buy. A handover can't take
more than the shelf has, and the order stops at 0.

## Taking assemblies apart

Select an assembly on any tab, press `t`, and type how many you took apart. They come off its count,
and their contents go back on the shelf. In the example, taking 2 of the 3 brake sets apart gives
back 2 calipers, 2 rotors and 16 bolts. It's saved, and is one step of undo.

It goes down one level, so a bicycle gives wheels and not spokes. It works on the product, and on an
assembly that isn't in use, which you'll find on the Stock tab. More than the shelf has is refused.
The lists never plan to take anything apart.

The editor can't know how an old one was built, so what goes back is what today's breakdown says.
The message names it, with the numbers: check that against what really came off. An assembly that
goes back counts as complete by today's breakdown, unless it's marked. If you've since moved the
saddle into the cargo box, a bicycle gives a box that counts as having its saddle, so keep the two
together, and don't count that saddle as a loose one.

## Finished stock to check

If a change makes an assembly need more of some bought part, at any depth, the finished ones on the
shelf are marked "to check". Their count is kept and shown as `1?`, but the lists don't use them,
and the printout names them at its end. Press `s` and enter how many are complete by today's
breakdown. In the file, the mark is `"to_check": true`.

A build doesn't use them either, and makes new ones along the way. Until you count it, `b` and `t`
are refused on a marked assembly, and `h` on a marked product.

If taking something apart adds to a marked count, those are set aside with the rest, and you're
warned. If that would leave more to buy, it's refused until you've counted the marked ones.

There are two limits:
- A count is taken on trust. The editor can't see whether the ones that you count are complete.
- Changes that you make to the file by hand mark nothing.

## Saving

Each change is saved as you make it. The file is JSON, laid out as in the example: the first item is
the finished product, an item with `contains` is an assembly, and any other is bought.

If you've made a change, the editor looks at the file again as it ends. A missing file is saved
again. One that holds something else, or can't be read, is left alone. Whenever your work can't be
saved at the end, it's printed as JSON with the reason, and goes to no second file. The exit code is
then 1, unless a signal ended the editor.

## What's proved

The compiler proves these rules for every breakdown, and `stet prove --list-claims` gives their
exact words. They share three limits:
- They take each finished assembly that isn't marked to hold just what today's breakdown says. If
  one was built to an older design, taking it apart can leave counts that differ from your shelf.
- They start from a form's answers, and end at the numbers. The keys, reading what you type, finding
  an item by its name, the screen and the printout's text are only tested.
- They don't rule out a crash, or a refusal of something that should be allowed.

**The lists are enough, and ask for no more than you need.** Stock is counted once, and is used
first unless it's marked. Each purchase is the fewest whole packs that cover the shortage. The total
is what they cost, and the parts with no price are counted beside it. No assembly is listed before
one that goes into it.

**Regrouping keeps the number of each part per product,** the stock counts and the order, and it's
refused if it needs a fraction. The shopping list can still change, if there's finished stock.

**Recording work changes just the counts that it should,** and none goes below 0. Neither a build
nor taking apart makes or loses a part. A build of no more than Assemble lists leaves the same to
buy. Taking apart never leaves more to buy, though where it adds to a marked count, that's checked
on every call. The numbers that these forms offer are proved, but all else that forms and warnings
show is only tested.

**A command does what you asked, and nothing else,** apart from marking stock to check. Only adding,
moving or changing a quantity marks any. That's proved of every command but `e`, for which it's only
tested. Which assemblies are marked is only tested too. A field that you leave alone keeps its
value, and deleting an item never drops stock. Every change can be undone and redone, and a command
that's refused or changes nothing leaves undo and redo as they were.

**Your work is saved, or else it's printed.** After a change, the editor ends quietly only if it
saves your work, or finds that the file holds it. That each save is given the work that's on the
screen is only tested. A saved file never opens with a different order, items, marks or quantities,
but that it opens at all is only tested. The editor doesn't overwrite a file that it can't read, or
that something else has changed. It trusts the standard library's `io.update` to replace the file,
and that can miss another program's write in the instant before it.

**Every breakdown is checked,** at each change and whenever a file is read, and it's proved that
nothing skips the check. No assembly contains itself, only assemblies have contents, and no name is
listed twice, nor any item twice in one assembly. For names, the proof covers only those spelled
exactly alike.

## What's only tested

Run the tests with `stet test --scripts`. Besides what's named above, these rest on tests alone:
- A plan or a command is refused only when it should be. That, a build's missing parts, the most
  that can be built and what taking apart puts back are compared with slow, simple models.
- A change marks just the finished stock that then lacks a part, so the lists never rely on such an
  assembly. No regrouping changes the shopping list without a warning, and redo repeats it.
- A move's preview agrees with the move, and a build warns just when it leaves more to buy.
- Case, stray spaces and invisible characters don't count in a typed name.
- The lists and the tree are in the right order, and marks are shown and printed. A sentence lists
  at most eight items, and at 80 by 24 no message hides the selected row.
- Saves happen on time, and the screen says NOT SAVED if one fails. The tests also look at what a
  failing disk, a power cut, a signal or two editors on one file leave behind.
- Each command works on a breakdown that's 20,000 items wide, and on one that's as deep.
