// Mistypes each number of a good drawing in turn, and checks the lines that the errors show.
import random { Rng }
import ./drawing
import ./geometry { Axis }
import ./test_support/helpers { complaints }
import ./problem { Problem }
import ./test_support/samples { bookcase, cabinet }
import ./test_support/sketch { Sketch }
import ./test_support/writer { Style, write }

// A drawing whose numbers are moved to `let` lines of their own, so that none is shown just because
// it shares a line with something else. Its names can't have digits.
type Spread { heading: Text, numbers: List<Number>, body: Text }

// A drawing here may write `300y` for a number that only has to do with y. `at` is where its
// name is in the body.
type Number { text: Text, axis: Axis?, at: Size }

const number_chars = ascii_set("0123456789")

// Returns where the number that begins at `start` ends. It may be like `18.2` or `2 1/4`.
fn number_end(line: [u8], start: Size) -> Size {
  end = line.skip(start, number_chars)
  is_joined = line.get(end) is some('.' | ' ' | '/') and line.get(end + 1)?.is_digit() == true
  if is_joined { number_end(line, end + 1) } else { end }
}

fn spread(text: Str) -> Spread {
  var result = Spread { heading: "units mm", numbers: [], body: "" }
  for whole_line in text.lines() {
    if whole_line.starts_with("units") {
      result.heading = whole_line
      continue
    }

    line = whole_line.cut('#').0
    var at = 0
    while at < line.size {
      if line[at].is_digit() {
        end = number_end(line, at)
        axis = Axis.from_name(line[end..].first_bytes(1))
        result.numbers.push(Number { text: line[at..end], axis, at: result.body.size })
        result.body.add("n{result.numbers.size - 1}")
        at = if axis is none { end } else { end + 1 }
      } else {
        result.body.add(line[at..at + 1])
        at += 1
      }
    }

    result.body.add("\n")
  }

  result
}

fn line_of(number: Int) -> Int { number + 2 }

fn Spread.problems(self, wrong: Int, typo: Str) -> List<Problem> {
  var text = "{@heading}\n"
  for index, number in @numbers {
    text.add("let n{index} = ({number.text}){if index == wrong { typo } else { "" }}\n")
  }

  _ = drawing.to_sheets("{text}{@body}".lines()) catch problems { return problems.all }
  []
}

// Makes the typo on the line where the number is used, and returns that line with the problems.
fn Spread.problems_in_place(self, wrong: Int, typo: Str) -> (Int, List<Problem>) {
  (name, at) = ("n{wrong}", @numbers[wrong].at)
  body = "{@body[..at]}({name} {typo}){@body[at + name.size..]}"
  (line_of(@numbers.size) + @body[..at].count("\n"), Spread { ..self, body }.problems(wrong, ""))
}

const usual_typos: List<Text> = [
  "* 0", "* -1", "* 10", "/ 10", "* 2", "/ 2", "+ 1", "- 1", "+ 0.1", "- 0.1", "+ 90", "- 90",
]

// The errors that can be mended along more than one axis.
const of_several_axes: List<Text> = [
  "run into", "runs into", "at a corner", "through into", "cut into", "loose", "no shoulder",
  "pieces", "different shape",
]

// Returns a line for each error that doesn't show its typo, since in a larger drawing it might be
// the only one printed. Likewise for each that a typo on one axis leads to, and that shows a number
// of another.
pub fn misleading_errors(text: Str, typos: [Text] = usual_typos) -> List<Text> {
  good = spread(text)
  expect good.problems(0, "").is_empty()

  var found = List<Text>()
  for wrong, number in good.numbers {
    for typo in typos {
      problems = good.problems(wrong, typo)
      if problems.is_empty() { continue }
      for problem in problems.filter(problem => not shows(problem, line_of(wrong))) {
        found.push("n{wrong} = {number.text} {typo} isn't shown by: {problem.message}")
      }

      (line, in_place) = good.problems_in_place(wrong, typo)
      expect not in_place.is_empty()
      for problem in in_place.filter(problem => not shows(problem, line)) {
        found.push("n{wrong} = {number.text} {typo} isn't shown in place by: {problem.message}")
      }

      axis = number.axis else continue
      for problem in problems {
        if of_several_axes.any(words => problem.message.contains(words)) { continue }
        for index, other in good.numbers {
          if (other.axis else axis) != axis and shows(problem, line_of(index)) {
            found.push(
              "n{index} = {other.text} isn't on {axis.name}, but is shown by: {problem.message}"
            )
          }
        }
      }
    }
  }

  found
}

fn shows(problem: Problem, line: Int) -> Bool {
  problem.line == line or problem.causes.sorted().has(line)
}

test "a wrong number in an example is shown" {
  set_time_limit(120s)
  expect misleading_errors(each(bookcase, cabinet).utf8_lossy()) == []
}

// In each of these, a small slip makes two things overlap.
const close_fits: List<Text> = [
  """
    panel divider ply x 300.. y 0..300 z 0..700
    panel a ply x 0..divider y 10..100 z 100..
    panel b ply x divider..600 y 10..100 z 200..
    panel c ply x divider..600 y 101..200 z 100..
    dado a, b, c into divider depth 10
    """,
  """
    panel side ply x 0.. y 0..300 z 0..700
    panel a ply x side..400 y 0..300 z 100..
    panel b ply x side..400 y 0..300 z a + 1..
    panel c ply x 18..400 y 210..300 z 590..
    dado a, b, c into side depth 6
    """,
  """
    material thin 6
    panel stile ply x 0..60 y 0.. z 0..500
    panel rail ply x stile..300 y 0.. z 0..60
    panel field thin x stile..300 y 6.. z rail..400
    dado field into stile, rail depth 10
    tenon rail into stile depth 30 thickness 6 shoulder 10
    """,
  // The door slides in a groove that was cut for the stop.
  """
    material thin 6
    panel base ply x 0..600 y 0..300 z 0..
    panel stop thin x 0..100 y 20.. z base..200
    panel door thin x 200..500 y 20.. z 12..200
    dado stop into base depth 6 through
    """,
  // The veneer is packed into the shelf's clearance.
  """
    material veneer 0.1
    panel side ply x 0.. y 0..300 z 0..700
    panel shelf ply x side..400 y 0..300 z 100..
    panel packing veneer x 12..400 y 0..300 z 118..
    dado shelf into side depth 6
    """,
  // The block stands in the stop's groove, but for a sliver that's in the partition's clearance.
  """
    material thin 6
    material thick 6.2
    panel base ply x 0..600 y 0..300 z 0..
    panel stop thin x 0..100 y 20.. z base..200
    panel block thick x 300..318 y 20.. z 12..200
    panel partition ply x 300.. y 26.2..300 z base..200
    dado stop into base depth 6 through
    dado partition into base depth 6
    """,
  // The veneer is packed between two shelves, into the clearance of both.
  """
    material veneer 0.4
    let height = 100
    panel side ply x 0.. y 0..300 z 0..700
    panel near ply x side..400 y 0..100 z height..
    panel far ply x side..400 y 100.4..300 z height..
    panel packing veneer x 12..400 y 100.. z 100..118
    dado near, far into side depth 6
    """,
  // The post stands under a cheek, which is gone if the tongue is as thick as its panel.
  """
    panel side ply x 0.. y 0..300 z 0..700
    panel post ply x 0.. y 300..350 z 0..109
    panel shelf ply x side..400 y 0..350 z 100..
    dado shelf into side depth 6 thickness 9 flush top
    """,
  // The peg stands in the side's dado, where the cheek for `back` has cut through the corner.
  """
    material board 12
    material thin 2
    panel side ply x 0.. y 0..400 z 0..700
    panel back ply x side..400 y 300.. z 0..700
    panel shelf board x side..400 y 0..back z 100..
    panel peg thin x 13..17 y 301..305 z 109..
    dado shelf into side depth 6
    dado shelf into back depth 6 thickness 6 flush bottom
    """,
  // The liner's dado nearly cuts the tongue off.
  """
    panel side ply x 0.. y 50..300 z 0..700
    panel shelf ply x side..400 y 0..300 z 100..
    panel liner ply x side.. y 0..300 z shelf..600
    dado shelf into side depth 8 thickness 7 flush top notch front 50
    dado liner into shelf depth 6 clearance 0
    """,
]

test "a wrong number that makes an overlap is shown" {
  expect misleading_errors("material ply 18\nclearance 0.2\n{each(close_fits)}") == []
}

test "an error about a tenon shows the wrong number, and none of another axis" {
  // A shoulder that isn't given comes from the thickness, which then has to do with two axes.
  (stock, sizes) = each(
    ("21y", "thickness 7y shoulder 6z"),
    ("21y", "thickness 21y shoulder 6z"),
    ("21y", "shoulder 6z"),
    ("0.003y", "shoulder 6z"),
    ("21y", "thickness 7"),
    ("21", ""),
  )
  expect misleading_errors("""
    material ply 18x
    material oak {stock}
    clearance 0.2
    panel leg ply x 1x.. y 5y..40y z 10z..700z
    panel rail oak x leg..400x y 15y.. z 5z..60z
    tenon rail into leg {each("depth 9x", "through")} {sizes}
    """)
    == []
}

test "an error about a thinner or notched tongue shows the wrong number, and none of another axis" {
  expect misleading_errors("""
    material upright 18x
    material level 18z
    material thin 12y
    clearance 0.2
    panel side upright x 1x.. y 5y..320y z 10z..700z
    panel back thin x side..400x y 300y.. z 10z..600z
    panel shelf level x side..400x y -5y..back z 100z..
    panel lid level x side..400x y 5y..320y z ..709z
    dado shelf into side depth 6x thickness 9z notch front 11y
    dado shelf into back depth 5y thickness 10z flush top notch right 40x
    rabbet lid into side depth 9x thickness 9z flush bottom notch front 1y notch back 160y
    """)
    == []
}

test "a wrong number that spoils a tongue in a turned assembly is shown" {
  expect misleading_errors("""
    material ply 18
    clearance 0.2
    assembly bay \{
      panel near ply x 0.. y 0..100 z 0..500
      panel far ply x 0.. y 200..300 z 0..500
      panel shelf ply x near..400 y 0..300 z 200..
      dado shelf into near depth 8 thickness 10 flush top notch front 12
      dado shelf into far depth 8 thickness 10 flush top notch front 12
    }
    place b = bay turn z 90 turn y 180
    panel end ply x 0..500 y b.. z 0..500
    dado b.shelf into end depth 6 {each("thickness 9 flush top", "notch left 5")}
    """)
    == []
}

test "an error about a case shows the wrong number, and none of another axis" {
  expect misleading_errors("""
    material upright 18x
    material level 18z
    material thin 6y
    clearance 0.2
    assembly case(w, d, h) \{
      panel left upright x 0x.. y 0y..d z 0z..h
      panel right upright x ..w y 0y..back(left) z 0z..top(left)
      panel top level x left..right y 0y..d z ..h
      panel back thin x left..right y ..d z 20z..top
      rabbet top into left, right depth 9x
      rabbet back into left, right depth 8x
      rabbet back into top depth 7z
    }
    place unit = case(600x, 300y, 700z) x 10x.. y ..400y z 50z..
    panel low level x unit.left..unit.right y 101y..unit.back z 200z..
    panel high level x unit.left..unit.right y front(low)..390y z low + 300z..
    panel divider upright x left(low) + 50x.. y 110y..380y z low..high
    dado low, high into unit.left, unit.right depth 6x
    dado divider into low, high depth 5z
    """)
    == []
}

test "a wrong number that takes a range behind its bare name is shown, and none of another axis" {
  expect misleading_errors("""
    material level 18z
    material thin 6y
    assembly strip(h) \{
      panel p thin x 0x..600x y 0y.. z 0z..h
    }
    panel lid level x 0x..600x y 0y..300y z ..700z
    panel lip thin x 0x..600x y ..lid z lid - 100z..683z
    place trim = strip(40z) y lid.. z lid - 50z..
    panel cap level x 0x..600x y trim..400y z ..trim + 57z
    """)
    == []
}

// In each of these, a typo can land a panel exactly against another edge.
const near_edges: List<Text> = [
  // `post` may slide to the other end of the shelf, where `side` or `rail` is.
  """
    panel shelf ply x 18x..90x y 0y..350y z 100z..
    panel side ply x 0x.. y 0y..100y z 0z..700z
    panel post ply x 90x.. y 300y..350y z 0z..700z
    dado shelf into side depth 7x
    dado shelf into post depth 6x
    """,
  """
    panel shelf ply x 18x..90x y 0y..350y z 100z..
    panel rail ply x -90x..18x y 50y.. z 100z..118z
    panel post ply x 90x.. y 300y..350y z 0z..700z
    dado shelf into post depth 6x
    tenon rail into shelf depth 9x
    """,
  """
    panel shelf ply x 18x..90x y 0y..350y z 100z..
    panel post ply x 90x.. y 300y..350y z 0z..700z
    panel lip ply x ..90x y 0y..200y z shelf..200z
    dado shelf into post depth 6x
    dado lip into shelf depth 5z
    """,
  // There its tongue would be as long as the other, but of a different shape.
  """
    panel shelf ply x 18..90 y 0..350 z 100..
    panel side ply x 0.. y 0..100 z 0..700
    panel post ply x 90.. y 300..350 z 0..700
    dado shelf into side depth 6 thickness 9
    dado shelf into post depth 6
    """,
  // `wall` may swing from the shelf's left edge to its front one.
  """
    assembly wall \{
      panel p ply x 0.. y 0..300 z 0z..700z
    }
    place end = wall turn z 0
    panel shelf ply x 18x..250x y 18y..250y z 100z..
    panel lip ply x 18x.. y 50y..200y z shelf..200z
    dado shelf into end.p depth 6
    dado lip into shelf depth 5z
    """,
  // `post` may slide diagonally, from the rail's end to its long edge.
  """
    let slide = 0
    panel rail ply x 0x..100x y 0y..20y z 100z..
    panel post ply x 100 - 50 * slide.. y 30 * slide - 10..60y z 0z..700z
    panel lip ply x ..100x y 0y..20y z rail..200z
    dado rail into post depth 6
    dado lip into rail depth 5z
    """,
  // Or to where the notch is no longer at an end of the tongue.
  """
    let slide = 0
    panel rail ply x 0x..100x y 0y..20y z 100z..
    panel post ply x 100 - 50 * slide.. y 30 * slide - 10..60y z 0z..700z
    dado rail into post depth 6 notch front 5y
    """,
  // `post` may slide the other way, to where the rail is too narrow for its shoulders.
  """
    let slide = 0
    panel rail ply x 0x..100x y 0y..20y z 100z..
    panel post ply x -10 + 110 * slide..200x y 20 - 20 * slide.. z 0z..700z
    tenon rail into post depth 6 shoulder 10
    """,
  // `rail` may slide from the stile's edge to its face, which is too thin for the tenon.
  """
    let slide = 0
    panel stile ply x 0x..100x y 0y.. z 0z..700z
    panel rail ply x 100 - 90 * slide..200x y 18 * slide..18 + 30 * slide z 100z..
    tenon rail into stile depth 30
    """,
  // The rail's y is measured from the post's x, so moving `post` takes it to the rail's back edge.
  """
    panel post ply x 100.. y 0..100 z 0..700
    panel rail ply x 0..100 y left(post) - 100..left(post) - 10 z 100..
    panel lip ply x ..100 y front(rail)..back(rail) z rail..200
    dado rail into post depth 6
    dado lip into rail depth 5
    """,
]

test "a wrong number that moves a joint to another edge is shown" {
  expect misleading_errors("material ply 18\nclearance 0.2\n{each(near_edges)}") == []
}

fn good_sketch(edit rng: Rng) -> Sketch {
  var sketch = Sketch(edit rng)
  for attempt in 0..80 {
    larger = sketch.with_another(edit rng)
    if complaints(write(larger, :tangled, attempt).text) == "" { sketch = larger }
    if sketch.boards.size == 6 { break }
  }

  sketch
}

// The pieces are so small that a slip of a few mm often lands a panel against something else.
test "a wrong number in a random drawing is shown, and none of another axis" (seed: Int) {
  set_time_limit(120s)
  var rng = random.new(seed)
  sketch = good_sketch(edit rng)
  for style in [Style.tagged, :tangled] {
    slip = 2 + rng.below(15)
    typos = rng.sample(usual_typos, 2) + ["+ 1", "- 1", "+ {slip}", "- {slip}"]
    text = write(sketch, style, seed).text
    found = misleading_errors(text, typos)
    if not found.is_empty() { panic("{found.join("\n")}\n{text}") }
  }
}
