// Slow arithmetic on the drawing itself, for the surveyor, the walker and the crew. It's written
// apart from the planner's, and has to stay so, or they would share its mistakes.
import ../geometry/plane { Point, Rect, Segment }
import ./courtyard { Courtyard, Door, Group, Item }

pub data Spot { x: F64, y: F64 }

pub fn spot(point: Point) -> Spot { Spot { x: F64(point.x), y: F64(point.y) } }

// How far east and north a step toward this bearing goes.
fn east_and_north(bearing: courtyard.Bearing) -> (F64, F64) {
  angle = (F64(bearing) / 10.0).to_radians()
  (angle.sin(), angle.cos())
}

// Where a point that's to the imam's right and behind him is on the drawing. It goes by way of the
// compass, and never takes one bearing from the other as the planner does.
pub fn on_drawing(yard: Courtyard, right: Int, behind: Int) -> Spot {
  (qibla_east, qibla_north) = east_and_north(yard.qibla)
  east = F64(right) * qibla_north - F64(behind) * qibla_east
  north = -F64(right) * qibla_east - F64(behind) * qibla_north
  (top_east, top_north) = east_and_north(yard.plan_top)
  Spot {
    x: F64(yard.imam.x) + east * top_north - north * top_east,
    y: F64(yard.imam.y) - east * top_east - north * top_north,
  }
}

pub fn drawn_point(yard: Courtyard, point: Point) -> Point {
  found = on_drawing(yard, point.x, point.y)
  Point.nearest(found.x, found.y)
}

test "on a drawing whose top faces east, north is to the left" {
  yard = Courtyard { ..courtyard.rectangle(6000, 4000), qibla: 0, plan_top: 900 }
  found = on_drawing(yard, 200, 1000)
  expect found.x.is_near(4000.0, 0.001) and found.y.is_near(-200.0, 0.001)
}

// These go round the rectangle's edge and across its middle, 15 cm apart at most.
pub fn spots_in(yard: Courtyard, rect: Rect, inset: Int) -> List<Spot> {
  (width, depth) = (rect.right - rect.left - 2 * inset, rect.bottom - rect.top - 2 * inset)
  (across, down) = (width.ceil_div(150), depth.ceil_div(150))
  var spots = List<Spot>()
  for i in 0..=across {
    for j in 0..=down {
      (right, behind) =
        (rect.left + inset + width * i / across, rect.top + inset + depth * j / down)
      spots.push(on_drawing(yard, right, behind))
    }
  }

  spots
}

pub fn distance(from: Spot, start: Point, end: Point) -> F64 {
  (a, b) = (spot(start), spot(end))
  (length, to_a, to_b) = (
    (b.x - a.x).hypot(b.y - a.y),
    (from.x - a.x).hypot(from.y - a.y),
    (from.x - b.x).hypot(from.y - b.y),
  )

  if length == 0.0 or (to_a * to_a - to_b * to_b).abs() >= length * length {
    return min(to_a, to_b)
  }

  ((b.x - a.x) * (from.y - a.y) - (b.y - a.y) * (from.x - a.x)).abs() / length
}

// From inside an outline, its corners go a whole turn round you.
pub fn is_within(from: Spot, corners: [Point]) -> Bool {
  var turn = 0.0
  for i, corner in corners {
    (a, b) = (spot(corner), spot(corners[(i + 1) % corners.size]))
    (ax, ay, bx, by) = (a.x - from.x, a.y - from.y, b.x - from.x, b.y - from.y)
    turn += (ax * by - ay * bx).atan2(ax * bx + ay * by)
  }

  turn.abs() > 3.0
}

pub fn group_at(yard: Courtyard, from: Spot) -> Group? {
  Group.all.first_where(group => yard.items.any(item => {
    item is :area(it) and it.group == group and is_within(from, it.corners)
  }))
}

// How far the spot is from the edge of an aisle or an obstacle, which is negative inside it.
pub fn room_beside(item: Item, from: Spot) -> F64 {
  match item {
    :aisle(it) => distance(from, it.line.from, it.line.to) - F64(it.width) / 2.0
    :pillar(it) if it.is_round => distance(from, it.at, it.at) - F64(it.width) / 2.0
    :pillar(it) =>
      room_beside_box(from.x - F64(it.at.x), from.y - F64(it.at.y), F64(it.width), F64(it.width))
    :barrier(it) => room_beside_strip(it.line, it.width, from)
    else => F64.infinity()
  }
}

fn room_beside_strip(line: Segment, width: Int, from: Spot) -> F64 {
  (a, b) = (spot(line.from), spot(line.to))
  (dx, dy, x, y) = (b.x - a.x, b.y - a.y, from.x - (a.x + b.x) / 2.0, from.y - (a.y + b.y) / 2.0)
  length = dx.hypot(dy)
  room_beside_box((x * dx + y * dy) / length, (y * dx - x * dy) / length, length, F64(width))
}

// `x` and `y` are measured from the box's middle, along its length and its width.
fn room_beside_box(x: F64, y: F64, length: F64, width: F64) -> F64 {
  (past_end, past_side) = (x.abs() - length / 2.0, y.abs() - width / 2.0)
  if past_end > 0.0 and past_side > 0.0 {
    past_end.hypot(past_side)
  } else {
    max(past_end, past_side)
  }
}

// The middle of a door's gap, and a step of a millimetre into the courtyard from there.
pub data Gap { wall: Size, middle: Spot, width: F64, inward: Spot }

fn wall_of(yard: Courtyard, index: Size) -> (Point, Point) {
  (yard.corners[index], yard.corners[(index + 1) % yard.corners.size])
}

fn moved(from: Spot, step: Spot, length: F64) -> Spot {
  Spot { x: from.x + length * step.x, y: from.y + length * step.y }
}

fn step_along(from: Point, to: Point) -> Spot {
  length = distance(spot(from), to, to)
  Spot { x: F64(to.x - from.x) / length, y: F64(to.y - from.y) / length }
}

// Two walls are often equally near to a door, so the planner's choice is checked and then used.
pub fn gap_for(yard: Courtyard, door: Door) -> Gap {
  wall = yard.doorway(door).wall
  (from, to) = wall_of(yard, wall)
  for other in 0..yard.corners.size {
    (start, end) = wall_of(yard, other)
    expect distance(spot(door.at), from, to) < distance(spot(door.at), start, end) + 0.001
  }

  (length, step) = (distance(spot(from), to, to), step_along(from, to))
  width = min(F64(door.width), length)
  along = F64(door.at.x - from.x) * step.x + F64(door.at.y - from.y) * step.y
  middle = moved(spot(from), step, along.clamp(width / 2.0, length - width / 2.0))
  (right, left) = (Spot { x: -step.y, y: step.x }, Spot { x: step.y, y: -step.x })
  Gap {
    wall,
    middle,
    width,
    inward: if is_within(moved(middle, right, 1.0), yard.corners) { right } else { left },
  }
}

pub fn gap_width(yard: Courtyard, door: Door) -> F64 { gap_for(yard, door).width }

pub fn gaps_in(yard: Courtyard, is_wanted: fn(Door) -> Bool) -> List<Gap> {
  yard.items.filter_map(item => if item is :door(door) and is_wanted(door) {
    some(gap_for(yard, door))
  } else {
    none
  })
}

pub fn nearest(place: Spot) -> Point { Point.nearest(place.x, place.y) }

// A landing is as wide as its door, and runs for 70 cm before its round end.
pub fn room_beside_landing(gap: Gap, from: Spot) -> F64 {
  distance(from, nearest(gap.middle), nearest(moved(gap.middle, gap.inward, 700.0)))
    - gap.width / 2.0
}

// These are 10 cm apart along the walls, with none in an exit.
pub fn solid_spots(yard: Courtyard) -> List<Spot> {
  exits = gaps_in(yard, door => door.is_exit)
  var spots = List<Spot>()
  for wall in 0..yard.corners.size {
    (from, to) = wall_of(yard, wall)
    for along in 0..distance(spot(from), to, to).to_int_clamped() by 100 {
      here = moved(spot(from), step_along(from, to), F64(along))
      is_open = exits.any(gap => {
        gap.wall == wall
          and (here.x - gap.middle.x).hypot(here.y - gap.middle.y) < gap.width / 2.0 + 2.0
      })

      if not is_open { spots.push(here) }
    }
  }

  spots
}

pub fn room_among_obstacles(yard: Courtyard, from: Spot) -> F64 {
  var least = F64.infinity()
  for item in yard.items {
    if item is not :aisle(_) { least = min(least, room_beside(item, from)) }
  }

  least
}
