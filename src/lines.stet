// A set of line numbers, which count from 1. In a stack of shelves, each one's set holds that of
// the shelf below, so sets share what they have in common, and cost nothing to copy.

pub type Lines { root: Frozen<Node>? = none }

// A word has a bit for each of 64 lines. A node holds word 0, and deals the words after it to its
// two subtrees in turn, which keeps the tree shallow.
type Node { word: u64, odd: Lines, even: Lines }

pub fn Lines.new() -> Lines { Lines {} }

pub fn Lines.of(numbers: [Int]) -> Lines {
  var lines = Lines()
  for number in numbers {
    lines.add_all(one_word(number / 64, u64(1) << (number % 64)))
  }

  lines
}

fn node(word: u64, take odd: Lines, take even: Lines) -> Lines {
  Lines { root: Frozen.of(Node { word, odd, even }) }
}

fn one_word(index: Int, word: u64) -> Lines {
  if index == 0 { return node(word, Lines(), Lines()) }

  below = one_word((index - 1) / 2, word)
  if index % 2 == 1 { node(0, below, Lines()) } else { node(0, Lines(), below) }
}

pub fn Lines.union(self, other: Lines) -> Lines {
  ours = @root else return other
  theirs = other.root else return self
  if self == other { return self }  // The result shares this subtree.

  node(ours.word | theirs.word, ours.odd.union(theirs.odd), ours.even.union(theirs.even))
}

pub fn Lines.intersection(self, other: Lines) -> Lines {
  ours = @root else return self
  theirs = other.root else return other
  (odd, even) = (ours.odd.intersection(theirs.odd), ours.even.intersection(theirs.even))
  node(ours.word & theirs.word, odd, even)
}

pub fn Lines.add_all(edit self, other: Lines) { self = @union(other) }

pub fn Lines.sorted(self) -> List<Int> {
  var numbers = List<Int>()
  @collect(0, 1, edit numbers)
  numbers.sort()
  numbers
}

// This subtree has the word `first` of the whole set, and every `step`th word after it.
fn Lines.collect(self, first: Int, step: Int, edit numbers: List<Int>) {
  root = @root else return
  for bit in 0..64 {
    if (root.word >> bit) & 1 == 1 { numbers.push(first * 64 + bit) }
  }

  root.odd.collect(first + step, 2 * step, edit numbers)
  root.even.collect(first + 2 * step, 2 * step, edit numbers)
}
