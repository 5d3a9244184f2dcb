import ./edits
import ./samples { bike, bolt, bought, hub, small_bike, wheel }

test "the printout has both lists and the cost" {
  expected = """
    Order: 3 × Bike

    To assemble, in this order
    Assembly  Needed  From shelf  To build
    Hub            5           2         3
    Wheel          6           1         5
    Bike           3           0         3

    To buy
    Part   Needed  From shelf  Short  Packs  Of    Cost
    Axle        3           0      3      3   1   21.75
    Bolt       24           3     21      3  10    6.00
    Frame       3           0      3      3   1  900.00
    Spoke     180           0    180      4  50   50.00

    Total cost: 977.75

    """
  expect printout(Job(small_bike([(wheel, 1), (hub, 2), (bolt, 3)]), 3)) == expected
}

test "an empty list says so" {
  text = printout(Job(small_bike(), 0))
  expect text.contains("Nothing to assemble.") and text.contains("Nothing to buy.")
}

test "a part with no price isn't shown as free" {
  job = Job(edits.add_item(small_bike(), bike, bought("Bell"), 1), 1)
  expect Sheet.buy.cells(job, 7) == ["Bell", "1", "0", "1", "1", "1", "no price"]
  expect total_line(job) == "Total cost: 341.50 + 1 unpriced part"
}
