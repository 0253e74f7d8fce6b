// The socket that a tongue needs. This is the only place where clearance is added.
import ./geometry { Axis, Block, Side, Span, inset, is_within, length, third_axis }

pub table Kind | socket_name: Str | tongue_name: Str {
  dado         | "dado"           | "tongue"
  rabbet       | "rabbet"         | "tongue"
  tenon        | "mortise"        | "tenon"
}

// A tongue, and the panel that it enters.
pub data Fit {
  kind: Kind,
  is_through: Bool,  // A dado or a rabbet runs from end to end, and a tenon comes out the far side.
  clearance: Size,
  tongue: Block,
  host: Block,
  face: Side,    // the side of the host that the tongue enters
  across: Axis,  // the axis of the tongue's thickness
} where across != face.axis

pub type Misfit = breaks_through(depth: Int) | breaks_out(edge: Side) | not_flush

pub fn Fit.lengthwise(self) -> Axis { third_axis(@face.axis, @across) }

pub fn Fit.comes_out(self) -> Bool { @kind == :tenon and @is_through }

pub spec fn Fit.calls_for(self, socket: Block) -> Bool {
  housed = @tongue.common(@host)

  // It's wider than the tongue by one clearance, and has the tongue inside it.
  is_snug =
    length(socket, @across) == length(@tongue, @across) + @clearance and is_within(housed, socket)

  // Unless it runs out, it's also longer by one clearance, whether one end is stopped or both are.
  is_long_enough =
    not @is_stopped() or length(socket, @lengthwise()) == length(housed, @lengthwise()) + @clearance

  // The tongue seats on the floor, except that a blind tenon has one clearance below it.
  is_seated = inset(@tongue, socket, @face.opposite())
    == if @kind == :tenon and not @is_through { @clearance } else { 0 }

  // It stays in the host, and opens on a side if and only if the joint calls for that.
  is_enclosed = every side: Side {
    if @opens_on(side) { inset(socket, @host, side) == 0 } else { inset(socket, @host, side) > 0 }
  }

  is_snug and is_long_enough and is_seated and is_enclosed
}

pub fn Fit.socket(self) -> Block fails Misfit {
  require @is_entering()
  claim if succeeds { @calls_for(result) }

  // A joint that has room is never refused.
  claim if @has_room() { succeeds }

  @host
    .spanning(@face.axis, @socket_depth())
    .spanning(@across, @socket_width())
    .spanning(@lengthwise(), @socket_length())
}

fn Fit.socket_depth(self) -> Span {
  tongue = @tongue.along(@face.axis)
  host = @host.along(@face.axis)
  if @comes_out() { return host }

  depth = tongue.size() + if @kind == :tenon { @clearance } else { 0 }
  if depth >= host.size() { fail Misfit.breaks_through(depth) }
  @host.beside(@face, 0).extended(@face.opposite(), depth).along(@face.axis)
}

fn Fit.socket_width(self) -> Span {
  if @kind != :rabbet { return @walled(@across) }

  tongue = @tongue.along(@across)
  host = @host.along(@across)
  if tongue.low == host.low { return @open_at(@across.side(false)) }
  if tongue.high == host.high { return @open_at(@across.side(true)) }
  fail Misfit.not_flush
}

fn Fit.socket_length(self) -> Span {
  axis = @lengthwise()
  if @kind == :tenon { return @walled(axis) }

  tongue = @tongue.along(axis)
  host = @host.along(axis)
  match (@is_through or tongue.low <= host.low, @is_through or tongue.high >= host.high) {
    (true, true) => host
    (true, false) => @open_at(axis.side(false))
    (false, true) => @open_at(axis.side(true))
    (false, false) => @walled(axis)
  }
}

// Two walls share the clearance, so the tongue stays where it was drawn.
fn Fit.walled(self, axis: Axis) -> Span {
  tongue = @tongue.along(axis)
  low = tongue.low - @clearance / 2
  high = low + tongue.size() + @clearance
  if low <= @host.along(axis).low { fail Misfit.breaks_out(axis.side(false)) }
  if high >= @host.along(axis).high { fail Misfit.breaks_out(axis.side(true)) }
  Span { low, high }
}

// A single wall takes all of the clearance.
fn Fit.open_at(self, edge: Side) -> Span {
  tongue = @tongue.along(edge.axis)
  host = @host.along(edge.axis)
  span = if edge.is_high {
    Span { low: tongue.low - @clearance, high: host.high }
  } else {
    Span { low: host.low, high: tongue.high + @clearance }
  }

  if span.size() >= host.size() { fail Misfit.breaks_out(edge.opposite()) }
  span
}

// The tongue starts at the host's face and goes into it. A through tenon ends at the far side.
pub fn Fit.is_entering(self) -> Bool {
  @tongue.overlaps(@host)
    and @tongue.at(@face) == @host.at(@face)
    and (@kind != :tenon
      or not @is_through
      or @tongue.at(@face.opposite()) == @host.at(@face.opposite()))
}

// Whether the joint is meant to show on a side of the host.
spec fn Fit.opens_on(self, side: Side) -> Bool {
  if side == @face {
    true
  } else if side == @face.opposite() {
    @kind == :tenon and @is_through
  } else if side.axis == @across {
    @kind == :rabbet and inset(@tongue, @host, side) == 0
  } else {
    @kind != :tenon and (@is_through or inset(@tongue, @host, side) <= 0)
  }
}

spec fn Fit.is_stopped(self) -> Bool {
  not @opens_on(@lengthwise().side(false)) or not @opens_on(@lengthwise().side(true))
}

// More than a clearance of wood lies beyond the tongue wherever it's hidden, and a rabbet's tongue
// is flush with exactly one edge.
spec fn Fit.has_room(self) -> Bool {
  (every side: Side { @opens_on(side) or inset(@tongue, @host, side) > @clearance })
    and (@kind != :rabbet or @opens_on(@across.side(false)) != @opens_on(@across.side(true)))
}
