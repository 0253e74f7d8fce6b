// A set of line numbers, which count from 1. In a stack of shelves, each one's set holds that of
// the shelf below, so sets share what they have in common, and cost nothing to copy.
//
// A set can also hold just one of a line's three ranges. That's shown as the line, but an
// intersection tells it from the other two.
import ./geometry { Axis }

pub type Lines { root: Frozen<Node>? = none }

// A word has 64 bits. A node holds word 0, and deals the words after it to its two subtrees in
// turn, which keeps the tree shallow.
type Node { word: u64, odd: Lines, even: Lines }

// One for the line, and then one for each of its ranges.
const bits_per_line = 4

pub fn Lines.new() -> Lines { Lines {} }

pub fn Lines.of(numbers: [Int]) -> Lines {
  var lines = Lines()
  for number in numbers { lines.add_all(one_bit(number * bits_per_line)) }
  lines
}

pub fn Lines.of_range(line: Int, axis: Axis) -> Lines {
  one_bit(line * bits_per_line + 1 + Int(axis))
}

fn one_bit(bit: Int) -> Lines { one_word(bit / 64, u64(1) << (bit % 64)) }

fn node(word: u64, take odd: Lines, take even: Lines) -> Lines {
  Lines { root: Frozen.of(Node { word, odd, even }) }
}

fn one_word(index: Int, word: u64) -> Lines {
  if index == 0 { return node(word, Lines(), Lines()) }

  below = one_word((index - 1) / 2, word)
  if index % 2 == 1 { node(0, below, Lines()) } else { node(0, Lines(), below) }
}

pub fn Lines.union(self, other: Lines) -> Lines {
  ours = @root else return other
  theirs = other.root else return self
  if self == other { return self }  // The result shares this subtree.

  node(ours.word | theirs.word, ours.odd.union(theirs.odd), ours.even.union(theirs.even))
}

pub fn Lines.intersection(self, other: Lines) -> Lines {
  ours = @root else return self
  theirs = other.root else return other
  (odd, even) = (ours.odd.intersection(theirs.odd), ours.even.intersection(theirs.even))
  node(ours.word & theirs.word, odd, even)
}

// Leaves out a line, but not any of its ranges.
pub fn Lines.without(self, line: Int) -> Lines { @without_all(Lines.of([line])) }

fn Lines.without_all(self, other: Lines) -> Lines {
  ours = @root else return self
  theirs = other.root else return self
  (odd, even) = (ours.odd.without_all(theirs.odd), ours.even.without_all(theirs.even))
  node(ours.word & ~theirs.word, odd, even)
}

pub fn Lines.add_all(edit self, other: Lines) { self = @union(other) }

pub fn Lines.sorted(self) -> List<Int> {
  var numbers = List<Int>()
  @collect(0, 1, edit numbers)
  numbers.sort()
  numbers
}

// This subtree has the word `first` of the whole set, and every `step`th word after it.
fn Lines.collect(self, first: Int, step: Int, edit numbers: List<Int>) {
  root = @root else return
  for bit in 0..64 by bits_per_line {
    if (root.word >> bit) % (1 << bits_per_line) != 0 {
      numbers.push((first * 64 + bit) / bits_per_line)
    }
  }

  root.odd.collect(first + step, 2 * step, edit numbers)
  root.even.collect(first + 2 * step, 2 * step, edit numbers)
}
