// The machining sheets, as text.
import unicode
import ./batching { Batch, are_interchangeable, lists_each_once }
import ./geometry { Axis, Side }
import ./layout { Layout }
import ./machining { Part, Plan, Tongue }
import ./piece { Panel }
import ./promises { goes_together, has_all_joints, is_carved }
import ./units { Unit }

const legend = """
  Lay each panel with face A up and its grain running from left to right. X is measured from its
  left end, Y from its near edge, and Z up from face B. Measure from that same corner of the wood
  when you turn it over. Sizes include tongues, and cuts include clearances.
  """

const headings: List<Text> = [
  "Cut", "Kind", "Face", "X", "Y", "Z", "Length", "Width", "Depth", "For",
]

pub fn render(plan: Plan, batches: [Batch]) -> Text {
  proved require has_all_joints(plan) and is_carved(plan) and goes_together(plan)
  proved require lists_each_once(batches, plan.parts.size) and are_interchangeable(plan, batches)

  var text = "Machining sheets for {plan.parts.size.with_noun("panel", "panels")}. "
  text.add("Unit: {plan.piece.unit.name}.\n{legend}\n")
  described = Set.of(batches.map(batch => batch[0]))
  for batch in batches {
    (panel, part) = (plan.piece.panels[batch[0]], plan.parts[batch[0]])
    layout = Layout(part.blank, panel.grain, face_a(panel, part))
    text.add("\n{heading(plan, batch)}{blank_lines(plan.piece.unit, panel, layout)}")
    for tongue in part.tongues { text.add(tongue_line(plan, tongue, layout, described)) }
    text.add(cut_table(plan, batch[0], layout))
  }

  text
}

// Face A is the one with more cuts, so that the panel is turned over as little as possible.
fn face_a(panel: Panel, part: Part) -> Side {
  (low, high) = (panel.thin_axis.side(false), panel.thin_axis.side(true))
  if part.cuts.count(cut => cut.face == low) > part.cuts.count(cut => cut.face == high) {
    low
  } else {
    high
  }
}

fn heading(plan: Plan, batch: Batch) -> Text {
  names = batch.map(panel => copy plan.piece.panels[panel].name)
  var text = "== {names.join(", ")} ==\n"
  if names.size > 1 {
    text.add("Make {names.size.with_commas()}, as described for {names[0]}.\n")
  }

  text
}

fn blank_lines(unit: Unit, panel: Panel, layout: Layout) -> Text {
  blank = layout.on_sheet(layout.blank)
  (length, width, thickness) =
    (unit.text(blank.x.high), unit.text(blank.y.high), unit.text(blank.z.high))
  (x, y, z) = (direction(layout.turn.x), direction(layout.turn.y), direction(layout.turn.z))
  """
    Blank: {length} long (grain) x {width} wide x {thickness} thick, {panel.material}
    In the piece: X runs {x}, Y runs {y}, face A looks {z}

    """
}

// Names the socket on the host's sheet, so that the two halves of a joint can be compared. Only
// a panel that a sheet describes has cut numbers.
fn tongue_line(plan: Plan, tongue: Tongue, layout: Layout, described: Set<Size>) -> Text {
  (joint, mating) = (plan.piece.joints[tongue.joint], plan.matings[tongue.joint])
  (unit, fit) = (plan.piece.unit, mating.fit)
  edge = face_name(layout.turn.side(tongue.edge))
  size = [fit.face.axis, fit.lengthwise(), fit.across].map(
    axis => unit.text(fit.tongue.along(axis).size())
  )
  name = if fit.kind == :tenon { "Tenon" } else { "Tongue" }
  cut = if described.has(joint.host) { "cut {mating.cut + 1} of " } else { "" }
  socket = "{cut}{plan.piece.panels[joint.host].name}"
  "{name}: {edge}, {size[0]} long x {size[1]} wide x {size[2]} thick, into {socket}, clearance {unit.text(fit.clearance)}\n"
}

fn cut_table(plan: Plan, panel: Size, layout: Layout) -> Text {
  part = plan.parts[panel]
  if part.cuts.is_empty() { return "No cuts.\n" }

  unit = plan.piece.unit
  var rows: List<List<Text>> = [headings]
  for index, cut in part.cuts {
    joint = plan.piece.joints[cut.joint]
    block = layout.on_sheet(cut.block)
    face = layout.turn.side(cut.face)

    var row: List<Text> = ["{index + 1}", cut.name, face_name(face)]
    for axis in Axis.all { row.push(unit.span_text(block.along(axis))) }
    for size in cut.size() { row.push(unit.text(size)) }

    mate = if joint.guest == panel { joint.host } else { joint.guest }
    row.push("{plan.piece.panels[mate].name}, line {joint.line}")
    rows.push(row)
  }

  unicode.format_table(rows, [:right, :left, :left, :left, :left, :left, :right, :right, :right])
}

// Names a side of a panel that's lying on the bench.
table face_name(side: Side) -> Str {
  :left   => "left end"
  :right  => "right end"
  :front  => "near edge"
  :back   => "far edge"
  :bottom => "B"
  :top    => "A"
}

table direction(side: Side) -> Str {
  :left   => "left"
  :right  => "right"
  :front  => "forward"
  :back   => "backward"
  :bottom => "down"
  :top    => "up"
}
