fn as_plain_set(numbers: [Int]) -> List<Int> { Set.of(numbers).keys().sorted() }

test "a union has the lines of both sets, once each" (left: List<u32>, right: List<u16>) {
  (ours, theirs) = (left.map(line => Int(line)), right.map(line => Int(line)))
  both = Lines.of(ours).union(Lines.of(theirs))
  expect both.sorted() == as_plain_set(ours + theirs)
  expect both.union(Lines.of(ours)).sorted() == both.sorted()
}

test "an intersection has the lines that are in both sets" (
  left: List<u16>,
  right: List<u16>,
  both: List<u16>,
) {
  (ours, theirs) = ((left + both).map(line => Int(line)), (right + both).map(line => Int(line)))
  expect Lines.of(ours).intersection(Lines.of(theirs)).sorted()
    == as_plain_set(ours.filter(line => theirs.has(line)))
}

test "a set that grows leaves its earlier copies as they were" {
  var sets: List<Lines> = [Lines()]
  for line in 1..=1000 { sets.push(sets[line - 1].union(Lines.of([line]))) }

  size = each(0, 1, 63, 64, 65, 128, 1000)
  expect sets[size].sorted() == List.filled_by(size, index => index + 1)
}
