// Finds the border of the floor that several shapes cover between them.
import ./patches { patch_side }
import ./plane { Point, Rect, Segment }
import ./shapes { Convex, Outline }
import ./spans { Band, Span }

// Part of a line, between two shares of the way along it.
data Portion { from: F64, to: F64 }

// The part of the line that's inside the shape, and not just on its edge.
fn portion_in(shape: Convex, line: Segment) -> Portion? {
  if not line.bounds().is_within(0, shape.outline.bounds) { return none }
  var from = 0.0, to = 1.0
  for edge in shape.outline.edges {
    if edge.from == edge.to { continue }
    (start, end) = (edge.side(line.from), edge.side(line.to))
    if start <= 0 and end <= 0 { return none }
    if start <= 0 { from = max(from, F64(start) / F64(start - end)) }
    if end <= 0 { to = min(to, F64(start) / F64(start - end)) }
  }

  if from < to { Portion { from, to } } else { none }
}

fn portions_outside(shapes: [Convex], line: Segment) -> List<Portion> {
  var hidden = shapes.filter_map(shape => portion_in(shape, line))
  hidden.sort_with((first, second) => first.from < second.from)
  var portions = List<Portion>(), from = 0.0
  for portion in hidden {
    if portion.from >= from and portion.from > 0.0 {
      portions.push(Portion { from, to: portion.from })
    }

    from = max(from, portion.to)
  }

  if from < 1.0 { portions.push(Portion { from, to: 1.0 }) }
  portions
}

// The parts of a shape's edges that aren't inside any of the others, in order.
pub fn edges_outside(shape: Convex, others: [Convex]) -> List<Segment> {
  near = others.filter(other => other != shape and are_near(other, shape))
  shape.outline.edges.flat_map(edge => {
    portions_outside(near, edge).map(portion => Segment(edge.at(portion.from), edge.at(portion.to)))
  })
}

fn are_near(one: Convex, other: Convex) -> Bool {
  one.outline.bounds.is_within(0, other.outline.bounds)
}

// The part of `line` that's within `bounds`, and `margin` on every side of that. Keeping the whole
// line means that nothing is lost to rounding the part's ends.
pub data Border { line: Segment, bounds: Rect, margin: Int }

// The part of the row that the border stands in.
pub fn Border.shadow(self, row: Band) -> Span? {
  band = Band { front: row.front - @margin, back: row.back + @margin }
  if @bounds.bottom <= band.front or @bounds.top >= band.back { return none }
  whole = try band.shadow(@line)
  Span { from: max(whole.from, @bounds.left) - @margin, to: min(whole.to, @bounds.right) + @margin }
}

// Where several areas stop, it's the track of the middle of a patch that slides round them without
// getting onto any. So a patch's width of them is closed, just as `patches.cover` has it.
pub fn of_areas(areas: [Outline]) -> List<Border> {
  if areas is [only] {
    return only.edges.map(line => Border { line, bounds: line.bounds(), margin: 0 })
  }

  tracks = areas.flat_map(area => area.edges.map(edge => track_round(edge)))
  var borders = List<Border>()
  for track in tracks {
    near = tracks.filter(other => are_near(other, track))
    for line in track.outline.edges {
      for portion in portions_outside(near, line) {
        middle = line.at((portion.from + portion.to) / 2.0)
        if areas.any(area => area.encloses(middle)) { continue }
        borders.push(Border { line, bounds: bounds_of(line, portion), margin: patch_side / 2 })
      }
    }
  }

  borders
}

// A patch has some of the edge in it just if its middle is inside this.
fn track_round(edge: Segment) -> Convex {
  line = if edge.from.x <= edge.to.x { edge } else { edge.reversed() }
  (left, right) = (patch_at(line.from).corners(), patch_at(line.to).corners())
  corners = if line.from.y <= line.to.y {
    [left[0], left[1], right[1], right[2], right[3], left[3]]
  } else {
    [left[0], right[0], right[1], right[2], left[2], left[3]]
  }

  Convex { outline: Outline(corners) }
}

pub fn patch_at(middle: Point) -> Rect { Segment(middle, middle).bounds().grown(patch_side / 2) }

fn bounds_of(line: Segment, portion: Portion) -> Rect {
  across = span_of(line.from.x, line.to.x, portion)
  down = span_of(line.from.y, line.to.y, portion)
  Rect { left: across.from, top: down.from, right: across.to, bottom: down.to }
}

// This rounds outward, but not for the sake of an error in a float's last digits.
fn span_of(from: Int, to: Int, portion: Portion) -> Span {
  (one, other) = (portion.from * F64(to - from), portion.to * F64(to - from))
  Span {
    from: from + (min(one, other) + 1e-7).floor().to_int_clamped(),
    to: from + (max(one, other) - 1e-7).ceil().to_int_clamped(),
  }
}
