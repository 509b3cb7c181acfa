// Looks for a way along a row on any line of its depth, for when its middle is obstructed.
part of rows

// Someone who has 85 cm can choose their line within 10 cm, so one of these always suits.
const line_spacing = 90

// The part of a row from the `end` of a gap to a lane. `is_by_wall` is about the row's middle.
data Approach { lane: Size, band: Band, end: Coordinate, is_by_wall: Bool }

// The two sides of a barrier may lead to different exits, so each is tried. A line that's too near
// a way that's `known` to have anything between them is left out.
fn ways_on_other_lines(floor: Floor, ways: Walkways, approach: Approach, known: Found) -> Found {
  var lines = lines_across(approach.band)
  lines.retain(y => not passes_near(known, y))
  if lines.is_empty() { return [] }
  solids = solids_by(floor, approach)
  var found: Found = []
  for y in lines {
    if passes_near(found, y) { continue }
    keep_shorter(edit found, ways_on_line(floor, ways, approach, solids, y))
  }

  found
}

fn passes_near(found: Found, y: Coordinate) -> Bool {
  found.any(it => it is some(way) and (way.from.y - y).abs() < clear_width)
}

// These go from the middle of the row out to its back and its front.
fn lines_across(band: Band) -> List<Coordinate> {
  leeway = (band.back - band.front - clear_width) / 2
  steps = leeway.ceil_div(line_spacing)
  var lines: List<Coordinate> = [band.middle()]
  for step in 1..=steps {
    lines.extend([band.middle() + leeway * step / steps, band.middle() - leeway * step / steps])
  }

  lines
}

// The few walls and obstacles that any of the lines could come near, or a step from one into the
// lane, which is shorter than `clear_width`.
fn solids_by(floor: Floor, approach: Approach) -> List<Convex> {
  (band, end) = (approach.band, approach.end)
  taken = band.shape_shadow(floor.lanes[approach.lane].shape) else return []
  around = Rect {
    left: min(end, taken.from),
    top: band.front,
    right: max(end, taken.to),
    bottom: band.back,
  }

  margin = clear_width + side_room
  floor.walls.filter(it => around.is_within(margin, it.outline.bounds))
    + floor.obstacles_to_squeeze_past.filter(it => around.is_within(margin, it.outline.bounds))
}

// This goes on for as long as the line is clear, past any part of the lane that's cut off.
fn ways_on_line(
  floor: Floor,
  ways: Walkways,
  approach: Approach,
  solids: [Convex],
  y: Coordinate,
) -> Found {
  (lane, start) = (approach.lane, Point(approach.end, y))
  span = line_at(y).shape_shadow(floor.lanes[lane].shape) else return []

  // Steps into the lane all lead the same way until something comes between, so one is enough.
  var was_tried = false
  for depth in 0..=span.length() by entry_step {
    entry = entry_to(span, start, depth)
    leg = Segment(start, entry)
    if is_in_the_way(solids, leg) { break }
    if not ways.has_walk_near(floor, lane, Segment(entry, entry)) { continue }
    step = Segment(entry, passages.step_inside(floor.lanes[lane], entry))
    if is_in_the_way(solids, step) {
      was_tried = false
      continue
    }

    // As on the row's middle, they may step off their line for an obstacle, though not for a wall.
    if was_tried or (step.to != entry and approach.is_by_wall) { continue }
    if not ways.has_floor_for(step, approach.band) { continue }
    found = ways.join_at_side(floor, lane, entry, step.to, leg.length())
    if found.any(way => way is not none) { return still_open(floor, ways, found, leg) }
    was_tried = true
  }

  []
}
