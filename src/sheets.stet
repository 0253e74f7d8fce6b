// The machining sheets, as text.
import ./geometry { Side }
import ./layout { Layout }
import ./piece { Panel, Piece }

const legend = """
  Lay each panel with face A up and its grain running from left to right. X is measured from its
  left end, Y from its near edge, and Z up from face B. Measure from that same corner of the wood
  when you turn it over. Sizes include tongues, and cuts include clearances.
  """

pub fn render(piece: Piece) -> Text {
  var text = "Machining sheets for {piece.panels.size.with_noun("panel", "panels")}. "
  text.add("Unit: {piece.unit.name}.\n{legend}\n")
  for panel in piece.panels { text.add("\n{sheet(piece, panel)}") }
  text
}

fn sheet(piece: Piece, panel: Panel) -> Text {
  layout = Layout(panel.drawn, panel.grain, panel.thin_axis.side(true))
  size = layout.on_sheet(layout.blank)
  unit = piece.unit
  turn = layout.turn
  """
    == {panel.name} ==
    Blank: {unit.text(size.x.high)} long (grain) x {unit.text(size.y.high)} wide x {unit.text(size.z.high)} thick, {panel.material}
    In the piece: X runs {direction(turn.x)}, Y runs {direction(turn.y)}, face A looks {direction(turn.z)}
    No cuts.

    """
}

table direction(side: Side) -> Str {
  :left   => "left"
  :right  => "right"
  :front  => "forward"
  :back   => "backward"
  :bottom => "down"
  :top    => "up"
}
