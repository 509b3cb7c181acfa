// Gets a row into a lane when something is between the middles of the two. A foothold is where
// someone who has come along the row first stands wholly in the lane. Both searches here choose
// lines along the row, and `Approach.follow` looks for a foothold on each.
part of row_ends

// Someone who can't turn at the very edge of a lane tries again after each step of this length.
const entry_step = 50

// Someone who has 85 cm can choose their line within 10 cm, so one of these always suits.
const line_spacing = 90

// The part of a row from the `end` of a gap into a lane. `mouth` is the part that's in the lane.
data Approach {
  row: read Row,
  lane: Size,
  end: Coordinate,
  mouth: Rect,
  solids_to_squeeze_past: List<Convex>,
}

fn Approach.of(row: Row, lane: Size, end: Coordinate) -> Approach {
  band = row.band
  taken = band.shape_shadow(row.floor.lanes[lane].shape) else panic("the lane crosses the row")
  mouth = Rect { left: taken.from, top: band.front, right: taken.to, bottom: band.back }
  solids_to_squeeze_past = solids_by(row.floor, mouth, end, :squeezing_past)
  Approach { row, lane, end, mouth, solids_to_squeeze_past }
}

// The few walls and obstacles that any line could come near, or a step from one to a foothold,
// which is shorter than `clear_width`.
fn solids_by(floor: Floor, mouth: Rect, end: Coordinate, going: Going) -> List<Convex> {
  around = Rect { ..mouth, left: min(end, mouth.left), right: max(end, mouth.right) }
  clearance.solids_near(floor, around, clear_width + side_room, going)
}

// Whether someone may step off their line to reach a foothold, and over what floor.
type Sidestep = not_at_all | over_any_floor | within_row_and_lanes

// A straight walk along the row, which has `span` of its length in the lane.
data Line {
  start: Point,
  span: Span,
  // It ends this far into the lane, or sooner if one of these is in the way.
  deepest: Int,
  solids: [Convex],
  sidestep: Sidestep,
  // Whether it goes on from a foothold that leads to no exit.
  passes_cut_off_floor: Bool,
}

// Tries the row's middle, and then the lines that just pass whatever stands in the lane.
fn Approach.ways_to_the_near_side(self) -> Found {
  solids = solids_by(@row.floor, @mouth, @end, :straight_on)
  var found = @follow_to_the_near_side(@row.band.middle(), solids)
  if has_all(found) { return found }

  // The two sides of a barrier may lead to different exits.
  for y in @lines_past_obstacles() {
    keep_shorter(edit found, @follow_to_the_near_side(y, solids))
    if has_all(found) { break }
  }

  found
}

fn Approach.follow_to_the_near_side(self, y: Coordinate, solids: [Convex]) -> Found {
  (start, lane) = (Point(@end, y), @row.floor.lanes[@lane])
  span = line_at(y).shape_shadow(lane.shape) else return []
  deepest = min(span.length() / 2, lane.width)

  // They may step aside for an obstacle, though not for a wall. From any line but the row's middle,
  // that could brush the next row's places.
  may_step_aside = y == @row.band.middle()
    and not is_in_the_way(@row.floor.walls, Segment(start, entry_to(span, start, deepest)))
  sidestep = if may_step_aside { Sidestep.over_any_floor } else { Sidestep.not_at_all }
  @follow(Line { start, span, deepest, solids, sidestep, passes_cut_off_floor: false })
}

// There are none if the row is obstructed short of the lane, which is for `ways_over_the_depth`.
fn Approach.lines_past_obstacles(self) -> List<Coordinate> {
  edge = @end.clamp(@mouth.left, @mouth.right)
  short_of_the_lane = Rect { ..@mouth, left: min(@end, edge), right: max(@end, edge) }
  lane = @row.floor.lanes[@lane]
  var lines = List<Coordinate>()
  for obstacle in @row.floor.obstacles {
    if not obstacle.avoids(short_of_the_lane) { return [] }
    if obstacle.avoids(@mouth) or not obstacle.overlaps(lane.shape) { continue }
    bounds = obstacle.outline.bounds
    lines.extend([bounds.bottom + side_room, bounds.top - side_room])
  }

  lines.filter(y => @mouth.top + side_room <= y <= @mouth.bottom - side_room)
}

// Tries lines all over the row's depth, since the two sides of a barrier may lead to different
// exits. It leaves out any that's too near a `known` way to have anything between them.
fn Approach.ways_over_the_depth(self, known: Found, is_by_wall: Bool) -> Found {
  // Here too, they may step aside for an obstacle, though not for a wall by the row's middle. These
  // lines run nearer to the next row, so the floor that the step takes is checked.
  sidestep = if is_by_wall { Sidestep.not_at_all } else { Sidestep.within_row_and_lanes }
  var found: Found = []
  for y in lines_over(@row.band) {
    if passes_near(known, y) or passes_near(found, y) { continue }
    span = line_at(y).shape_shadow(@row.floor.lanes[@lane].shape) else continue
    line = Line {
      start: Point(@end, y),
      span,
      deepest: span.length(),
      solids: @solids_to_squeeze_past,
      sidestep,
      passes_cut_off_floor: true,
    }

    keep_shorter(edit found, @follow(line))
  }

  found
}

// These go from the middle of the row out to its back and its front.
fn lines_over(band: Band) -> List<Coordinate> {
  leeway = (band.back - band.front - clear_width) / 2
  steps = leeway.ceil_div(line_spacing)
  var lines: List<Coordinate> = [band.middle()]
  for step in 1..=steps {
    lines.extend([band.middle() + leeway * step / steps, band.middle() - leeway * step / steps])
  }

  lines
}

fn passes_near(found: Found, y: Coordinate) -> Bool {
  found.any(it => it is some(way) and (way.from.y - y).abs() < clear_width)
}

// The ways out from the first foothold along the line, or the first that has any.
fn Approach.follow(self, line: Line) -> Found {
  (floor, ways) = (@row.floor, @row.ways)

  // Footholds all lead the same way until something comes between them, so one is enough.
  var is_cut_off = false
  for depth in 0..=line.deepest by entry_step {
    entry = entry_to(line.span, line.start, depth)
    leg = Segment(line.start, entry)
    if is_in_the_way(line.solids, leg) { break }
    if line.passes_cut_off_floor and not ways.has_walk_near(floor, @lane, Segment(entry, entry)) {
      continue
    }

    step = Segment(entry, passages.step_inside(floor.lanes[@lane], entry))
    if is_in_the_way(@solids_to_squeeze_past, step) {
      is_cut_off = false
      continue
    }

    if is_cut_off or not @may_take(step, line.sidestep) { continue }
    found = ways.join_at_side(floor, @lane, entry, step.to, leg.length())
    if has_any(found) { return @row.still_open(found, leg) }
    if not line.passes_cut_off_floor { break }
    is_cut_off = true
  }

  []
}

// Whether the step ends wholly in the lanes, and only takes floor that it may.
fn Approach.may_take(self, step: Segment, sidestep: Sidestep) -> Bool {
  if sidestep == :not_at_all and step.to != step.from { return false }
  @row.ways.passages.keeps_to_lanes(Segment(step.to, step.to))
    and (sidestep != :within_row_and_lanes or @row.ways.passages.keeps_to_lanes_or(@row.band, step))
}
