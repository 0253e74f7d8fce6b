// A drawing's unit. Each length is rounded once, to a step that a sheet can print exactly, so the
// numbers that were checked are the numbers that the reader sees.
import ./fraction { Fraction }
import ./geometry { Span }

// An inch needs six places for 1/64 to be exact.
pub table Unit | places: Int | steps: u32 {
  mm           | 3           | 1000
  inch         | 6           | 1_000_000
}

// This is far beyond any workshop, and leaves room to add lengths without overflow.
pub const max_length = 1_000_000

// Returns the nearest number of steps, or none if that's out of range.
pub fn Unit.to_steps(self, length: Fraction) -> Int? {
  steps = try Int.of(length.nearest(@steps))
  if @is_in_range(steps) { steps } else { none }
}

pub fn Unit.is_in_range(self, steps: Int) -> Bool {
  -max_length * Int(@steps) <= steps <= max_length * Int(@steps)
}

pub fn Unit.to_fraction(self, steps: Int) -> Fraction {
  Fraction(steps, @steps) catch _ { panic("any Int can be divided by a unit's steps") }
}

pub fn Unit.text(self, steps: Int) -> Text {
  var text = "{steps.abs() / @steps}.{(steps.abs() % @steps).zero_pad(@places)}"
  while text.ends_with("0") { _ = text.pop() }
  "{if steps < 0 { "-" } else { "" }}{text.trim_suffix(".")}"
}

pub fn Unit.span_text(self, span: Span) -> Text { "{@text(span.low)}..{@text(span.high)}" }
