// Where there's room to walk, anywhere across the aisles and landings, and the waypoints that a
// walk round something may turn at.
import ../geometry/borders
import ../geometry/plane { Point, Rect, Segment }
import ../geometry/shapes { Convex, any_comes_near, snug_fit, quarter_turn }
import ../geometry/spans { Band }
import ./clearance { has_room_to_stand, has_room_to_walk, side_room }
import ./floor { Floor, Lane }

// Lanes are taken to be this much wider on each side, so that rounding can't part two that touch.
const overlap = 2

// That makes the verge stand a little outside the lanes, and so do the corners of their round ends.
const verge_gap = side_room + overlap + snug_fit

// A walk goes round things this far from them, turning by at most this angle at a time. That takes
// it out to 40 cm, so it finds any passage of 79 cm.
const berth = 386.0
const sharpest_turn = 31.0.to_radians()

const whole_turn = 4.0 * quarter_turn

pub const waypoint_spacing = 1500.0

// Where one lane gives way to floor that isn't another's.
data Verge { bounds: Rect, pieces: List<Convex> }

pub type Passages { verges: List<Verge>, pub readonly waypoints: List<Waypoint> }

// It's beside an obstacle, or else a wall or a corner of the verge.
pub data Waypoint { at: Point, is_by_obstacle: Bool }

pub fn Passages.of(floor: Floor) -> Passages {
  lanes = floor.lanes.map(lane => Convex.snugly_rounded(lane.line, lane.width + 2 * overlap))
  var passages = Passages { verges: [], waypoints: [] }
  var by_the_sides = floor.walls.flat_map(wall => points_round(wall))
  for lane in lanes {
    pieces = borders.edges_outside(lane, lanes)
    passages.verges.push(Verge { bounds: lane.outline.bounds, pieces: pieces.map(Convex.line) })

    // The verge juts in where one lane's edge runs into another lane.
    for piece in pieces {
      if pieces.any(next => next.from == piece.to) { continue }
      by_the_sides.append(arc_round(piece.to, 0.0, whole_turn))
    }
  }

  by_obstacles = floor.obstacles_to_squeeze_past.flat_map(obstacle => points_round(obstacle))
  for index, at in by_obstacles + by_the_sides {
    if not passages.is_clear_at(floor, at) { continue }
    passages.waypoints.push(Waypoint { at, is_by_obstacle: index < by_obstacles.size })
  }

  passages
}

// The line from each of these to the next passes the shape at `berth`.
fn points_round(shape: Convex) -> List<Point> {
  edges = shape.outline.edges
  var points = List<Point>()
  for index, edge in edges {
    outward = edge.angle() - quarter_turn
    steps = (edge.length() / waypoint_spacing).ceil().to_int_clamped(1, plane.reach)
    for step in 1..steps {
      points.push(edge.at(F64(step) / F64(steps)).toward(outward, berth))
    }

    turn = (edges[(index + 1) % edges.size].angle() - edge.angle()).floor_mod(whole_turn)
    points.append(arc_round(edge.to, outward, turn))
  }

  points
}

fn arc_round(corner: Point, from: F64, turn: F64) -> List<Point> {
  steps = (turn / sharpest_turn).ceil().to_int_clamped(1, plane.reach)
  step = turn / F64(steps)
  radius = berth / (step / 2.0).cos()
  List.filled_by(steps, i => corner.toward(from + (F64(i) + 0.5) * step, radius))
}

// This looks only at the verges, so it's for a leg that has an end in a lane.
pub fn Passages.keeps_to_lanes(self, leg: Segment) -> Bool {
  around = leg.bounds()
  not @verges.any(verge => {
    around.is_within(verge_gap, verge.bounds) and any_comes_near(verge.pieces, leg, verge_gap)
  })
}

// The same, for someone who may use the floor of their own row as well.
pub fn Passages.keeps_to_lanes_or(self, row: Band, leg: Segment) -> Bool {
  around = leg.bounds()
  for verge in @verges {
    if not around.is_within(verge_gap, verge.bounds) { continue }
    for piece in verge.pieces {
      if not around.is_within(verge_gap, piece.outline.bounds) { continue }
      outside = row.parts_outside(piece.outline.edges[0])
      if outside.any(part => part.gap_to(leg) < F64(side_room)) { return false }
    }
  }

  true
}

// Whether there's room to walk, and it's all in the lanes.
pub fn Passages.is_clear(self, floor: Floor, leg: Segment) -> Bool {
  has_room_to_walk(floor, leg, :squeezing_past) and @keeps_to_lanes(leg)
}

// The same for someone who stands still, which also has to be inside the walls.
pub fn Passages.is_clear_at(self, floor: Floor, point: Point) -> Bool {
  floor.lanes.any(lane => lane.shape.covers(point))
    and floor.outline.encloses(point)
    and has_room_to_stand(floor, point, :squeezing_past)
    and @keeps_to_lanes(Segment(point, point))
}

// The nearest point to `from` at which someone is wholly in the lane.
pub fn step_inside(lane: Lane, from: Point) -> Point {
  middle = lane.line.at(lane.line.share_nearest(from))
  leeway = max(0.0, F64(lane.width) / 2.0 - berth)
  if middle.distance_to(from) <= leeway { return from }
  middle.toward(Segment(middle, from).angle(), leeway)
}
