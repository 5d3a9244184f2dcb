// What the tests that type at random choose from.
import ./editor { down, escape, left, pasted, right, up }

// The keys that regroup, or that change nothing in the design.
// A move ends with m, since Enter would edit the item if there had been nothing to pick up.
// If g is refused, what follows it is read as keys, so no letter of those names may change the job.
pub const regrouping_keys: List<Text> = [
  down,
  "{down}{down}{down}",
  up,
  "{up}{up}{up}",
  left,
  right,
  " ",
  "x",
  escape,
  "gKit\r{escape}",
  "gTwin\t2\r{escape}1",
  "m{up}m\r{escape}{escape}",
  "m{down}{down}m2\r{escape}{escape}",
  "m{left}{left}m1\r{escape}{escape}",
  "m{down}m\r{escape}{escape}",
]

pub const other_keys: List<Text> = [
  "a",
  "A",
  "n",
  "d",
  "m",
  "g",
  "s",
  "e",
  "o",
  "u",
  "r",
  "?",
  "\t",
  "\r",
  "1",
  "2",
  "4",
  "0",
  "Hub",
  "Ä 車",
  "9223372036854775807",
  "d2d",
  "aNut\r",
  "ALamp\t3\r",
  "n5\r",
  "\x1b[F",
  pasted("a\nb"),
  "p",
  "P",
  "b",
  "h",
  "p3\t1\r",
  "P\r",
  "b1\r",
  "h1\r",
  "t",
  "t1\r",
]
