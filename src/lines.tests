fn as_plain_set(numbers: [Int]) -> List<Int> { Set.of(numbers).keys().sorted() }

test "a union has the lines of both sets, once each" (left: List<u32>, right: List<u16>) {
  (ours, theirs) = (left.map(line => Int(line)), right.map(line => Int(line)))
  both = Lines.of(ours).union(Lines.of(theirs))
  expect both.sorted() == as_plain_set(ours + theirs)
  expect both.union(Lines.of(ours)).sorted() == both.sorted()
}

test "an intersection has the lines that are in both sets" (
  left: List<u16>,
  right: List<u16>,
  both: List<u16>,
) {
  (ours, theirs) = ((left + both).map(line => Int(line)), (right + both).map(line => Int(line)))
  expect Lines.of(ours).intersection(Lines.of(theirs)).sorted()
    == as_plain_set(ours.filter(line => theirs.has(line)))
}

test "a set that grows leaves its earlier copies as they were" {
  var sets: List<Lines> = [Lines()]
  for line in 1..=1000 { sets.push(sets[line - 1].union(Lines.of([line]))) }

  size = each(0, 1, 63, 64, 65, 128, 1000)
  expect sets[size].sorted() == List.filled_by(size, index => index + 1)
}

test "a line that's left out takes no other with it" (numbers: List<u8>, unwanted: u8) {
  lines = numbers.map(line => Int(line))
  expect Lines.of(lines + [Int(unwanted)]).without(unwanted).sorted()
    == as_plain_set(lines.filter(line => line != unwanted))
}

test "a range is shown as its line, but is told from the line's other ranges" {
  (line, axis, other) = (each(1, 15, 16, 1000), each(Axis.all), each(Axis.all))
  ours = Lines.of([line]).union(Lines.of_range(line, axis))
  theirs = Lines.of([line]).union(Lines.of_range(line, other))
  expect ours.union(theirs).sorted() == [line]
  expect ours.intersection(theirs).without(line).sorted() == if axis == other { [line] } else { [] }
}
