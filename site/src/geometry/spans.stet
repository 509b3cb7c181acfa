// Pieces of a line, such as the parts of a row that nothing stands in.
import ./plane { Coordinate, Point, Segment, reach }
import ./shapes { Outline }

pub data Span { from: Coordinate, to: Coordinate }

pub const everywhere = Span { from: -reach, to: reach }

pub fn Span.length(self) -> Int { @to - @from }

pub fn Span.middle(self) -> Coordinate { (@from + @to) / 2 }

pub spec fn Span.has(self, x: Int) -> Bool { @from <= x < @to }

pub spec fn is_in_any(x: Int, spans: [Span]) -> Bool {
  any span in spans { span.has(x) }
}

// What's left of `whole` between the cuts, in order. A cut of no length still splits it.
pub fn between(whole: Span, cuts: [Span]) -> List<Span> {
  // Each millimetre that no cut takes is in a piece.
  claim every x in whole.from..whole.to { is_in_any(x, cuts) or is_in_any(x, result) }

  var pieces = List<Span>(), from = whole.from
  in_order = cuts.sorted_by(cut => cut.from)
  for cut in in_order {
    invariant every x in whole.from..min(from, whole.to) {
      is_in_any(x, pieces) or is_in_any(x, in_order)
    }

    to = min(cut.from, whole.to)
    if from < to { pieces.push(Span { from, to }) }
    from = max(from, cut.to)
  }

  if from < whole.to { pieces.push(Span { from, to: whole.to }) }
  pieces
}

// The floor that one row takes, across the whole courtyard.
pub data Band { front: Coordinate, back: Coordinate }

pub fn Band.middle(self) -> Coordinate { (@front + @back) / 2 }

// The part of the row that a line passes through. A line that only touches its edge has none.
pub fn Band.shadow(self, line: Segment) -> Span? {
  if max(line.from.y, line.to.y) <= @front or min(line.from.y, line.to.y) >= @back { return none }
  bounds = line.bounds()
  if bounds.top == bounds.bottom { return Span { from: bounds.left, to: bounds.right } }
  enters = crossing(line, max(bounds.top, @front))
  leaves = crossing(line, min(bounds.bottom, @back))
  Span { from: min(enters.from, leaves.from), to: max(enters.to, leaves.to) }
}

// The whole millimetres on each side of where a slanting line is at `y`.
fn crossing(line: Segment, y: Coordinate) -> Span {
  scaled = (line.to.x - line.from.x) * (y - line.from.y)
  rise = line.to.y - line.from.y
  (above, below) = if rise > 0 { (scaled, rise) } else { (-scaled, -rise) }
  Span { from: line.from.x + above.floor_div(below), to: line.from.x + above.ceil_div(below) }
}

// The parts of a line that are in front of the row, and behind it.
pub fn Band.parts_outside(self, line: Segment) -> List<Segment> {
  (first, last) = if line.from.y <= line.to.y { (line.from, line.to) } else { (line.to, line.from) }
  var parts = List<Segment>()
  if first.y < @front {
    parts.push(Segment(first, if last.y <= @front { last } else { point_at(line, @front) }))
  }

  if last.y > @back {
    parts.push(Segment(if first.y >= @back { first } else { point_at(line, @back) }, last))
  }

  parts
}

fn point_at(line: Segment, y: Coordinate) -> Point { Point(crossing(line, y).from, y) }

pub fn Band.edge_shadows(self, outline: Outline) -> List<Span> {
  if outline.bounds.bottom <= @front or outline.bounds.top >= @back { return [] }
  outline.edges.filter_map(edge => @shadow(edge))
}

// The part of the row that a convex shape stands in.
pub fn Band.shape_shadow(self, shape: shapes.Convex) -> Span? {
  shadows = @edge_shadows(shape.outline)
  var whole = try shadows.first()
  for span in shadows {
    whole = Span { from: min(whole.from, span.from), to: max(whole.to, span.to) }
  }

  whole
}
