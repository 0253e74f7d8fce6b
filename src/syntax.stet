// Reads a drawing's text into statements, one for each line. README.md has the grammar.
import ./expression { Expression, parse_path }
import ./fit { Kind }
import ./geometry { Axis, Side }
import ./lines { Lines }
import ./problem { Problem, Problems, check_each }
import ./tokens { Tokens, has_three_dots }
import ./units { Unit }

pub data Drawing { unit: Unit, statements: List<Statement> }
pub data Statement { line: Int, command: Command }

pub type Command =
  | dimensions(List<Dimension>)
  | material(name: Text, thickness: Expression)
  | panel(Panel)
  | clearance(Expression)
  | joints(Joints)
  | assembly(Assembly)
  | place(Placement)

pub data Dimension { name: Text, value: Expression }
pub data Panel { name: Text, material: Text, ranges: Map<Axis, Range>, grain: Axis? }

// `a..b`, `a..` or `..b`.
pub type Range = between(Expression, Expression) | from(Expression) | up_to(Expression)

// One joint for each guest with each host. A guest has the tongue, and a host has the socket.
pub data Joints {
  kind: Kind,
  guests: List<Text>,
  hosts: List<Text>,
  is_through: Bool,
  settings: Map<Setting, Expression>,
  flush: Side?,
  notches: Map<Side, Expression>,
}

pub table Setting | is_only_for_tenons: Bool {
  depth           | false
  clearance       | false
  thickness       | false
  shoulder        | true
}

pub data Assembly { name: Text, parameters: List<Text>, body: List<Statement> = [] }

pub data Placement {
  name: Text,
  assembly: Text,
  arguments: List<Expression>,
  turns: List<Turn>,
  ranges: Map<Axis, Range>,
}

pub data Turn { axis: Axis, degrees: Expression }

// Fails with a problem for each line that can't be read.
pub fn parse(source: [Str]) -> Drawing {
  claim if succeeds {
    every line in source { not has_three_dots(line) }
  }

  var parser = Parser {}
  check_each(source.size, index => parser.read_line(index + 1, source[index])) catch problems {
    fail Problems { ..problems, are_unreadable: true }
  }

  prove every index in 0..source.size { not has_three_dots(source[index]) }
  if parser.unclosed.last() is some(:open(line, some(assembly))) {
    fail Problems { all: [Problem { line, message: "`{assembly.name}` has no closing `}`" }] }
  }

  Drawing { unit: parser.unit, statements: parser.statements }
}

type Parser {
  unit: Unit = :mm,
  has_begun: Bool = false,  // There has been a statement, so it's too late for `units`.
  statements: List<Statement> = [],

  // The headings that still need a `}`, which goes to the last of them. Only that one can be open.
  unclosed: Deque<Heading> = Deque(),
}

type Heading =
  // The lines below are in its assembly, which is none if its name or parameters can't be read.
  | open(line: Int, assembly: Assembly?)
  // It began no assembly, but still accounts for a `}`.
  | refused

fn Parser.read_line(edit self, line: Int, text: Str) {
  claim if has_three_dots(text) { fails }

  var tokens = Tokens(line, text)

  // Headings and braces are paired first, so that a mistake in one isn't blamed on another.
  closes = tokens.is_at("}") and not @unclosed.is_empty()
  if closes { @close_heading() }
  if tokens.is_at("assembly") or tokens.has_opening_brace { @unclosed.push_front(:refused) }

  tokens.check()
  if tokens.peek() is :end { return }

  if tokens.eat("units") {
    @read_units(edit tokens)
  } else if tokens.eat("assembly") {
    @open_heading(edit tokens)
  } else if tokens.eat("}") {
    if not closes { fail tokens.problem("there's no assembly to close") }
  } else {
    @add(Statement { line, command: parse_command(edit tokens) })
  }

  if tokens.peek() is not :end { fail tokens.expected("the end of the line") }
}

fn Parser.read_units(edit self, edit tokens: Tokens) {
  if @has_begun {
    fail tokens.problem("`units` can only be the drawing's first statement")
  }

  @unit = tokens.eat_one_of(Unit.from_name) else fail tokens.expected("`mm` or `inch`")
  @has_begun = true
}

// A heading counts as refused until it's opened here.
fn Parser.open_heading(edit self, edit tokens: Tokens) {
  edit last = @unclosed.last() else panic("this line is a heading")
  if last is :open(line, outer) {
    name = outer?.name else "assembly"  // One with no name goes by its keyword.
    message = "`{name}` has to be closed before another assembly is defined"
    fail Problem { line: tokens.line, message, causes: Lines.of([line]) }
  }

  // It's open even if the rest can't be read, since the lines below are meant to be in it.
  @has_begun = true
  last = :open(tokens.line, none)
  last = :open(tokens.line, parse_heading(edit tokens))
}

fn Parser.close_heading(edit self) {
  if @unclosed.pop_back() is some(:open(line, some(assembly))) {
    @add(Statement { line, command: :assembly(assembly) })
  }
}

fn Parser.add(edit self, take statement: Statement) {
  @has_begun = true
  if edit @unclosed.last() is some(:open(_, some(assembly))) {
    assembly.body.push(statement)
  } else {
    @statements.push(statement)
  }
}

fn parse_heading(edit tokens: Tokens) -> Assembly {
  name = parse_new_name(edit tokens)
  parameters = parse_bracketed(edit tokens, parse_new_name)
  tokens.demand("\{")
  Assembly { name, parameters }
}

fn parse_command(edit tokens: Tokens) -> Command {
  if tokens.eat("let") { return :dimensions(parse_list(edit tokens, parse_dimension)) }
  if tokens.eat("panel") { return :panel(parse_panel(edit tokens)) }
  if tokens.eat("place") { return :place(parse_placement(edit tokens)) }
  if tokens.eat("clearance") { return :clearance(expression.parse(edit tokens)) }
  if tokens.eat_one_of(Kind.from_name) is some(kind) {
    return :joints(parse_joints(edit tokens, kind))
  }

  if tokens.eat("material") {
    name = parse_new_name(edit tokens)
    return :material(name, expression.parse(edit tokens))
  }

  fail tokens.expected("a statement, such as `let`, `panel` or `dado`")
}

// Reads one or more items with commas between them.
fn parse_list<T>(edit tokens: Tokens, parse_item: fn(edit Tokens) -> T fails Problem) -> List<T> {
  var items: List<T> = [parse_item(edit tokens)]
  while tokens.eat(",") { items.push(parse_item(edit tokens)) }
  items
}

// Reads a list in brackets, which may be empty or left out.
fn parse_bracketed<T>(
  edit tokens: Tokens,
  parse_item: fn(edit Tokens) -> T fails Problem,
) -> List<T> {
  if not tokens.eat("(") or tokens.eat(")") { return [] }
  items = parse_list(edit tokens, parse_item)
  tokens.demand(")")
  items
}

fn parse_new_name(edit tokens: Tokens) -> Text {
  if tokens.peek() is :word(word) and (word.has('.') or expression.is_reserved(word)) {
    fail tokens.problem("`{word}` can't be used as a name")
  }

  parse_path(edit tokens, "a name")
}

fn parse_dimension(edit tokens: Tokens) -> Dimension {
  name = parse_new_name(edit tokens)
  tokens.demand("=")
  Dimension { name, value: expression.parse(edit tokens) }
}

fn parse_panel(edit tokens: Tokens) -> Panel {
  name = parse_new_name(edit tokens)
  material = parse_path(edit tokens, "a material")
  ranges = parse_ranges(edit tokens)
  if Axis.all.first_where(axis => not ranges.has(axis)) is some(missing) {
    fail tokens.expected("a range for `{missing.name}`")
  }

  grain = if tokens.eat("grain") { some(parse_axis(edit tokens)) } else { none }
  Panel { name, material, ranges, grain }
}

fn parse_axis(edit tokens: Tokens) -> Axis {
  tokens.eat_one_of(Axis.from_name) else fail tokens.expected("`x`, `y` or `z`")
}

fn parse_ranges(edit tokens: Tokens) -> Map<Axis, Range> {
  var ranges = Map<Axis, Range>()
  while tokens.eat_one_of(Axis.from_name) is some(axis) {
    if ranges.has(axis) { fail tokens.problem("`{axis.name}` is given twice") }
    ranges[axis] = parse_range(edit tokens)
  }

  ranges
}

fn parse_range(edit tokens: Tokens) -> Range {
  if tokens.eat("..") { return :up_to(expression.parse(edit tokens)) }

  start = expression.parse(edit tokens)
  tokens.demand("..")
  if expression.is_next(tokens) {
    :between(start, expression.parse(edit tokens))
  } else {
    :from(start)
  }
}

fn parse_joints(edit tokens: Tokens, kind: Kind) -> Joints {
  guests = parse_list(edit tokens, parse_panel_name)
  tokens.demand("into")
  hosts = parse_list(edit tokens, parse_panel_name)

  var is_through = false, settings = Map<Setting, Expression>()
  var flush: Side? = none, notches = Map<Side, Expression>()
  loop {
    if not is_through and tokens.eat("through") {
      is_through = true
      continue
    }

    if tokens.eat("flush") {
      if flush is not none { fail tokens.problem("`flush` is given twice") }
      flush = parse_side(edit tokens)
      continue
    }

    if tokens.eat("notch") {
      if kind == :tenon { fail tokens.problem("only a dado or a rabbet has a `notch`") }
      side = parse_side(edit tokens)
      if notches.has(side) { fail tokens.problem("`notch {side.name}` is given twice") }
      notches[side] = expression.parse(edit tokens)
      continue
    }

    setting = tokens.eat_one_of(Setting.from_name) else break
    if settings.has(setting) { fail tokens.problem("`{setting.name}` is given twice") }
    if setting.is_only_for_tenons and kind != :tenon {
      fail tokens.problem("only a tenon has a `{setting.name}`")
    }

    settings[setting] = expression.parse(edit tokens)
  }

  if kind == :tenon and is_through {
    if settings.has(:depth) {
      fail tokens.problem("a through tenon takes its depth from its host")
    }
  } else if not settings.has(:depth) {
    fail tokens.expected("`depth`")
  }

  if flush is not none and kind != :tenon and not settings.has(:thickness) {
    fail tokens.problem("a {kind.name} needs a `thickness` to be `flush` with one face")
  }

  Joints { kind, guests, hosts, is_through, settings, flush, notches }
}

fn parse_side(edit tokens: Tokens) -> Side {
  tokens.eat_one_of(Side.from_name)
    else fail tokens.expected("`left`, `right`, `front`, `back`, `bottom` or `top`")
}

fn parse_panel_name(edit tokens: Tokens) -> Text { parse_path(edit tokens, "a panel's name") }

fn parse_placement(edit tokens: Tokens) -> Placement {
  name = parse_new_name(edit tokens)
  tokens.demand("=")
  assembly = parse_path(edit tokens, "an assembly's name")
  arguments = parse_bracketed(edit tokens, expression.parse)

  var turns = List<Turn>()
  while tokens.eat("turn") {
    axis = parse_axis(edit tokens)
    turns.push(Turn { axis, degrees: expression.parse(edit tokens) })
  }

  ranges = parse_ranges(edit tokens)
  if ranges.any((_, range) => range is :between(_, _)) {
    fail tokens.problem(
      "an assembly has its own size, so its ranges have to be open, as in `x 0..`"
    )
  }

  Placement { name, assembly, arguments, turns, ranges }
}
