// A mistake in a drawing, and how it's shown.
import printf
import ./lines { Lines }

// `line` is where the mistake showed up, and `causes` are the other lines that had a part in it.
pub data Problem { line: Int, message: Text, causes: Lines = Lines() }

// The failure of a step that looks for all of its problems before it gives up.
// Each line that can't be read is a mistake of its own, but other problems may all come from one.
pub data Problems { all: List<Problem>, are_unreadable: Bool = false }

const max_shown = 10

// Returns the problems that are worth printing.
pub fn Problems.shown(self) -> List<Problem> {
  // There's always something to go on, and no line that can't be read is left out.
  claim if not @all.is_empty() { not result.is_empty() and identical(result[0], @all[0]) }
  claim if @are_unreadable { identical(result, @all) }

  // Otherwise there are ten at most, on different lines, and fewer only if no line is left out.
  claim @are_unreadable or result.size <= 10
  claim @are_unreadable or every at, problem in result {
    every earlier in result[..at] { earlier.line != problem.line }
  }

  claim result.size == 10 or every problem in @all { result.any(kept => kept.line == problem.line) }

  if @are_unreadable { return @all }

  var shown = List<Problem>()
  for problem in @all {
    if shown.size == max_shown { break }
    if not shown.any(earlier => earlier.line == problem.line) { shown.push(problem) }
  }

  shown
}

// Checks each item from 0 up to `count`, and then fails with all of their problems, if any.
pub fn check_each(count: Size, check: fn(Size) fails Problem) fails Problems {
  var all = List<Problem>()
  for index in 0..count {
    check(index) catch problem { all.push(problem) }
  }

  if not all.is_empty() { fail Problems { all } }
}

// Returns the message, and below it each line that's responsible.
pub fn Problem.report(self, file_name: Str, source: [Str]) -> Text {
  width = "{source.size}".size
  var report = "{file_name}:{@line}: {@message}"
  for line in @causes.union(Lines.of([@line])).sorted() {
    if source.is_empty() { break }  // An empty file is blamed on a line 1 that it doesn't have.
    marker = if line == @line { ">" } else { " " }
    code = printf.replace_control_chars(source[line - 1].trim().replace("\t", " "))
    report.add("\n{marker} {"{line}".pad_start(width)} | {code}")
  }

  report
}
