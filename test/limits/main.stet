// Prints each format and the longest side that its files can have, for test/real_codecs.py.

import responsive { Format }

fn main() {
  for format in Format.all { Console.print("{format} {format.max_side}") }
}
