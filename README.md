# Parts Breakdown Editor

A full-screen terminal program that keeps a tree of assemblies and parts, and turns an order for
some bicycles into lists of what to assemble and what to buy, with the cost. Finished subassemblies
on the shelf are used before their parts.

    stet release -o out/breakdown
    cp examples/cargo-bicycle.json bike.json
    out/breakdown bike.json            # edit it; a file that doesn't exist starts empty
    out/breakdown bike.json --print    # print the two lists

Each change is saved as you make it. The file is JSON, laid out as in the example: the first item is
the finished product, an item with `contains` is an assembly, and any other is bought.

## Keys

| Key | What it does |
|-|-|
| `1` to `4`, Tab | Show the breakdown, the stock, what to assemble or what to buy |
| Arrows | Move, and close or open an assembly |
| `o` | Set the number to build |
| `s`; `e` or Enter | Enter an item's stock count; edit its name, stock, pack size and price |
| `a`, `A` | Add a part, or an assembly. A name that's already listed means that same item |
| `n`, `d` | Change the number on a line, or remove the line. On the Stock tab, `d` deletes an unused item |
| `m` | Move some or all of a line: put the cursor on another assembly, and press Enter |
| Space, `g` | Mark lines, and pull them out into a new subassembly |
| `x` | Dissolve a subassembly into its parent |
| `u`, `r`, `?`, `q` | Undo, redo, help and quit |

`m`, `g` and `x` regroup. Moving 6 bolts from the bicycle into its 2 brake sets puts 3 in each, and
moving 5 is refused.

## What's proved

For every plan that the editor works out (src/demand.stet and src/plan.stet):
- An item's need is added up over all of its branches, and its stock is taken from that once.
- Only the assemblies that the shelf can't supply call for their parts, and no other way of filling
  the order could assemble fewer of anything, or be short of less.
- What's on the shelf, built and bought covers all that's used. Each purchase is the fewest whole
  packs that cover the shortage, and the total is what the packs that have a price cost.
- The plan is the one for the current breakdown and order.

For every regrouping (src/regroup.stet):
- Moving, pulling out and dissolving leave the number of each part per product, and every stock
  count, as they were. A move that needs a fraction is refused.

A command that's refused leaves the editor's data as it was. That no assembly contains itself is
checked at every change and whenever a file is read, and it's proved that nothing skips the check.

## What's only tested

- That plans and regroupings are refused only when they should be, and that a regrouping puts the
  parts where you asked. These and the two lists are compared with slow models, on generated
  breakdowns.
- Picking and ordering the rows of the lists, the screen, the keys, undo, and the warnings about
  finished stock.
- Reading and saving, including a failing disk, a power cut and two editors on one file.
- Size: test/large.py runs each command on a breakdown 20,000 items wide, and on one as deep.
