// The names that a line can use, and the values of its expressions.
import ./expression { Expression }
import ./fraction { Fraction }
import ./geometry { Block, Side }
import ./lines { Lines }
import ./piece { Extent, Length }
import ./problem { Problem }
import ./syntax
import ./units { Unit }

// Each number remembers the lines that it came from, so that an error can point to them.
pub data Value { number: Fraction, sources: Lines }

pub data Material { name: Text, thickness: Length }

// An assembly keeps the clearance that was in force on the line where it was defined.
pub data Assembly { definition: syntax.Assembly, line: Int, clearance: Length? }

pub type Meaning =
  | dimension(Value)
  | material(Material)
  | assembly(Frozen<Assembly>)
  | panel(index: Size, drawn: Extent)
  | placed(Extent)

pub data Definition { line: Int, meaning: Meaning }

pub type Scope {
  pub readonly unit: Unit,
  pub line: Int = 1,              // the one that's being worked on
  pub clearance: Length? = none,  // for the joints that don't give their own
  assembly_line: Int? = none,     // where the assembly that's being built begins
  own: Map<Text, Definition> = Map(),

  // The drawing's materials, dimensions and assemblies, which every scope shares without a copy. An
  // assembly has coordinates of its own, so nothing that has a position is here.
  common: Frozen<Map<Text, Definition>>,
}

pub fn Scope.new(unit: Unit) -> Scope { Scope { unit, common: Frozen.of(Map()) } }

// Returns the scope that an assembly's body begins with.
pub fn Scope.inner(self, assembly: Assembly) -> Scope {
  // The clearance that's in force where it's placed has no say, even if the assembly has none.
  claim identical(result.clearance, assembly.clearance)

  (line, clearance) = (assembly.line, assembly.clearance)
  Scope { unit: @unit, line, clearance, assembly_line: line, common: @common }
}

pub fn Scope.problem(self, message: Str, take causes: Lines = Lines()) -> Problem {
  Problem { line: @line, message, causes }
}

pub fn Scope.define(edit self, name: Str, take meaning: Meaning) {
  // Within an assembly, a name is refused just if it's defined in the heading or the body.
  claim if old @assembly_line is some(heading) {
    fails == ((old @own).get(name) is some(earlier) and heading <= earlier.line)
  }

  // An assembly may define a name from above it again.
  if @lookup(name) is some(earlier) and earlier.line >= (@assembly_line else 1) {
    fail @problem("`{name}` is already defined", Lines.of([earlier.line]))
  }

  is_common = @assembly_line is none and meaning is not :panel(_, _) | :placed(_)
  definition = Definition { line: @line, meaning }
  if is_common {
    @common.edit_value(names => { names[name] = definition })
  } else {
    @own[name] = definition
  }
}

fn Scope.lookup(self, name: Str) -> read Definition? {
  if @own.get(name) is some(own) { return own }

  definition = try @common.value.get(name)
  if @assembly_line is some(first) and definition.line >= first { return none }
  definition
}

fn Scope.find(self, name: Str) -> read Definition {
  @lookup(name) else fail @problem("`{name}` isn't defined above this line")
}

pub fn Scope.material(self, name: Str) -> Material {
  :material(material) = @find(name).meaning else fail @misuse(name, "a material")
  material
}

pub fn Scope.assembly(self, name: Str) -> Frozen<Assembly> {
  :assembly(assembly) = @find(name).meaning else fail @misuse(name, "an assembly")
  assembly
}

// An argument that's just a material's name passes the material, and not only its thickness.
pub fn Scope.argument(self, expression: Expression) -> Meaning {
  if expression is [:name(name)] and @find(name).meaning is :material(material) {
    return :material(material)
  }

  :dimension(@value(expression))
}

pub fn Scope.panel_index(self, name: Str) -> Size {
  :panel(index, _) = @find(name).meaning else fail @misuse(name, "a panel")
  index
}

// The problem with a name that's defined, but as the wrong kind of thing.
fn Scope.misuse(self, name: Str, wanted: Str) -> Problem {
  definition = @find(name)
  kind = match definition.meaning {
    :dimension(_) => "a dimension"
    :material(_) => "a material"
    :assembly(_) => "an assembly"
    :panel(_, _) => "a panel"
    :placed(_) => "a placed assembly"
  }

  @problem("`{name}` is {kind}, but {wanted} is needed here", Lines.of([definition.line]))
}

// Returns the space that a name takes up, if it's a panel's or a placed assembly's.
pub fn Scope.block_of(self, name: Str) -> Block? {
  :panel(_, extent) | :placed(extent) = (try @lookup(name)).meaning else return none
  extent.block
}

// In a range, a panel's bare name stands for its side `facing`.
pub fn Scope.value(self, expression: Expression, facing: Side? = none) -> Value {
  var stack = List<Fraction>(), sources = Lines.of([@line])
  for term in expression {
    value = match term {
      :number(number) => Value { number, sources: Lines() }
      :name(name) => @value_of(name, facing)
      :side_of(side, name) => @side_of(name, side)
      :operator(operator) => {
        right = pop(edit stack)
        number = pop(edit stack).apply(operator, right) catch e {
          fail @problem(e.message, sources)
        }

        Value { number, sources: Lines() }
      }
    }

    stack.push(value.number)
    sources.add_all(value.sources)
  }

  Value { number: pop(edit stack), sources }
}

fn pop(edit stack: List<Fraction>) -> Fraction {
  stack.pop() else panic("the parser gives each operator its operands")
}

fn Scope.value_of(self, name: Str, facing: Side?) -> Value {
  match @find(name).meaning {
    :dimension(value) => value
    :material(material) => {
      thickness = material.thickness
      Value { number: @unit.to_fraction(thickness.steps), sources: thickness.sources }
    }
    :assembly(_) => fail @misuse(name, "a number")
    :panel(_, _) | :placed(_) => {
      side = facing else fail @misuse(name, "a number such as `top({name})`")
      @side_of(name, side)
    }
  }
}

fn Scope.side_of(self, name: Str, side: Side) -> Value {
  :panel(_, extent) | :placed(extent) = @find(name).meaning else fail @misuse(name, "a panel")
  Value { number: @unit.to_fraction(extent.block.at(side)), sources: extent.lines_along(side.axis) }
}

pub fn Scope.length(self, expression: Expression, facing: Side? = none) -> Length {
  value = @value(expression, facing)
  steps = @unit.to_steps(value.number) else fail @out_of_range(value.sources)
  Length { steps, sources: value.sources }
}

pub fn Scope.out_of_range(self, causes: Lines) -> Problem {
  @problem("lengths and positions can't go beyond {units.max_length.with_commas()}", causes)
}

pub fn Scope.positive_length(self, expression: Expression, what: Str) -> Length {
  length = @length(expression)
  if length.steps <= 0 {
    fail @problem("{what} has to be more than 0, but is {@unit.text(length.steps)}", length.sources)
  }

  length
}

pub fn Scope.length_or_zero(self, expression: Expression, what: Str) -> Length {
  length = @length(expression)
  if length.steps < 0 {
    fail @problem("{what} can't be negative, but is {@unit.text(length.steps)}", length.sources)
  }

  length
}
