// Checks plans for made-up courtyards as a surveyor would, on the drawing itself. It has its own
// slow arithmetic, so that it doesn't share the planner's mistakes.
import ../geometry/plane { Point, Rect, Segment }
import ./courtyard { Courtyard, Group, Item, Sizes }
import ./plan { Plan, places_by_slide }
import ./sketches { aisle, area, at, barrier, exit, pillar, square_pillar }

type Across = Int where 0 <= it <= 1600
type Shift = Int where -300 <= it <= 300
type Width = Int where 80 <= it <= 200

pub type Addition =
  | aisle(Across, Across, Across, Across, Width)
  | barrier(Across, Across, Across, Across)
  | pillar(Across, Across, Width)
  | square_pillar(Across, Across, Width)
  | exit(Across, Across, Width)
  | area(Group, Across, Across)

pub data Sketch {
  shifts: [Shift; 8],
  has_notch: Bool,
  is_anticlockwise: Bool,
  imam: (Shift, Shift),
  qibla: courtyard.Bearing,
  plan_top: courtyard.Bearing,
  sizes: (courtyard.PlaceWidth, courtyard.RowDepth),
  additions: [Addition; 6],
}

// A crooked courtyard of about 16 m each way, with a cross of aisles that leads to an exit.
pub fn Sketch.drawn(self) -> Courtyard {
  s = @shifts
  var corners: List<Point> = [at(s[0], s[1]), at(1600 + s[2], s[3]), at(1600 + s[4], 1600 + s[5])]
  corners.extend([at(1000, 1600), at(600, 1600), at(s[6], 1600 + s[7])])
  if @has_notch { corners.insert(1, at(1100, 450)) }
  if @is_anticlockwise { corners.reverse() }
  items: List<Item> = [
    exit(800, 1600),
    aisle(800, 1600, 800, 0),
    aisle(0, 800, 1600, 800),
    area(:men, -300, -300, 1900, 1900),
  ]

  Courtyard {
    corners,
    items: items + @additions.map(addition => item_for(addition)),
    imam: at(800 + 3 * @imam.0, 800 + 3 * @imam.1),
    qibla: @qibla,
    plan_top: @plan_top,
    sizes: Sizes { place_width: @sizes.0, row_depth: @sizes.1 },
  }
}

fn item_for(addition: Addition) -> Item {
  match addition {
    :aisle(x1, y1, x2, y2, width) => aisle(x1, y1, x2, y2, width)
    :barrier(x1, y1, x2, y2) => barrier(x1, y1, x2, y2)
    :pillar(x, y, width) => pillar(x, y, width)
    :square_pillar(x, y, width) => square_pillar(x, y, width)
    :exit(x, y, width) => exit(x, y, width)
    :area(group, x, y) => area(group, x - 300, y - 200, x + 300, y + 200)
  }
}

pub data Spot { x: F64, y: F64 }

pub fn spot(point: Point) -> Spot { Spot { x: F64(point.x), y: F64(point.y) } }

// How far east and north a step toward this bearing goes.
fn east_and_north(bearing: courtyard.Bearing) -> (F64, F64) {
  angle = (F64(bearing) / 10.0).to_radians()
  (angle.sin(), angle.cos())
}

// Where a point that's to the imam's right and behind him is on the drawing. It goes by way of the
// compass, and never takes one bearing from the other as the planner does.
pub fn on_drawing(yard: Courtyard, right: Int, behind: Int) -> Spot {
  (qibla_east, qibla_north) = east_and_north(yard.qibla)
  east = F64(right) * qibla_north - F64(behind) * qibla_east
  north = -F64(right) * qibla_east - F64(behind) * qibla_north
  (top_east, top_north) = east_and_north(yard.plan_top)
  Spot {
    x: F64(yard.imam.x) + east * top_north - north * top_east,
    y: F64(yard.imam.y) - east * top_east - north * top_north,
  }
}

test "on a drawing whose top faces east, north is to the left" {
  yard = Courtyard { ..courtyard.rectangle(6000, 4000), qibla: 0, plan_top: 900 }
  found = on_drawing(yard, 200, 1000)
  expect found.x.is_near(4000.0, 0.001) and found.y.is_near(-200.0, 0.001)
}

// These go round the rectangle's edge and across its middle, 15 cm apart at most.
fn spots_in(yard: Courtyard, rect: Rect, inset: Int) -> List<Spot> {
  (width, depth) = (rect.right - rect.left - 2 * inset, rect.bottom - rect.top - 2 * inset)
  (across, down) = (width.ceil_div(150), depth.ceil_div(150))
  var spots = List<Spot>()
  for i in 0..=across {
    for j in 0..=down {
      (right, behind) =
        (rect.left + inset + width * i / across, rect.top + inset + depth * j / down)
      spots.push(on_drawing(yard, right, behind))
    }
  }

  spots
}

pub fn distance(from: Spot, start: Point, end: Point) -> F64 {
  (a, b) = (spot(start), spot(end))
  (length, to_a, to_b) = (
    (b.x - a.x).hypot(b.y - a.y),
    (from.x - a.x).hypot(from.y - a.y),
    (from.x - b.x).hypot(from.y - b.y),
  )

  if length == 0.0 or (to_a * to_a - to_b * to_b).abs() >= length * length {
    return min(to_a, to_b)
  }

  ((b.x - a.x) * (from.y - a.y) - (b.y - a.y) * (from.x - a.x)).abs() / length
}

// From inside an outline, its corners go a whole turn round you.
pub fn is_within(from: Spot, corners: [Point]) -> Bool {
  var turn = 0.0
  for i, corner in corners {
    (a, b) = (spot(corner), spot(corners[(i + 1) % corners.size]))
    (ax, ay, bx, by) = (a.x - from.x, a.y - from.y, b.x - from.x, b.y - from.y)
    turn += (ax * by - ay * bx).atan2(ax * bx + ay * by)
  }

  turn.abs() > 3.0
}

fn group_at(yard: Courtyard, from: Spot) -> Group? {
  Group.all.first_where(group => yard.items.any(item => {
    item is :area(it) and it.group == group and is_within(from, it.corners)
  }))
}

// How far the spot is from the edge of an aisle or an obstacle, which is negative inside it.
pub fn room_beside(item: Item, from: Spot) -> F64 {
  match item {
    :aisle(it) => distance(from, it.line.from, it.line.to) - F64(it.width) / 2.0
    :pillar(it) if it.is_round => distance(from, it.at, it.at) - F64(it.width) / 2.0
    :pillar(it) =>
      room_beside_box(from.x - F64(it.at.x), from.y - F64(it.at.y), F64(it.width), F64(it.width))
    :barrier(it) => room_beside_strip(it.line, it.width, from)
    else => F64.infinity()
  }
}

fn room_beside_strip(line: Segment, width: Int, from: Spot) -> F64 {
  (a, b) = (spot(line.from), spot(line.to))
  (dx, dy, x, y) = (b.x - a.x, b.y - a.y, from.x - (a.x + b.x) / 2.0, from.y - (a.y + b.y) / 2.0)
  length = dx.hypot(dy)
  room_beside_box((x * dx + y * dy) / length, (y * dx - x * dy) / length, length, F64(width))
}

// `x` and `y` are measured from the box's middle, along its length and its width.
fn room_beside_box(x: F64, y: F64, length: F64, width: F64) -> F64 {
  (past_end, past_side) = (x.abs() - length / 2.0, y.abs() - width / 2.0)
  if past_end > 0.0 and past_side > 0.0 {
    past_end.hypot(past_side)
  } else {
    max(past_end, past_side)
  }
}

test "every place is on free floor of its own group, and no proposal is refused" (
  sketch: Sketch,
  slide: Across,
) {
  set_time_limit(120s)
  yard = sketch.drawn()
  if yard.problem() is not none { return }
  plan = Plan.at(yard, slide)
  expect plan.refused == 0
  for stretch in plan.seating.stretches {
    for place in spots_in(yard, stretch.rect, 3) {
      expect is_within(place, yard.corners) and group_at(yard, place) == stretch.group
      expect yard.items.all(item => room_beside(item, place) >= 0.0)
    }
  }
}

// The proofs leave out a plan that had a stretch refused, so this looks for one at the chosen
// slide.
test "the best slide seats as many as were counted, and no fewer than another" (
  sketch: Sketch,
  other: Across,
) {
  set_time_limit(120s)
  yard = sketch.drawn()
  if yard.problem() is not none { return }
  counts = places_by_slide(yard)
  best = Plan.with_counts(yard, counts)
  step = other % counts.size
  expect best.refused == 0 and best.seating.places() == counts.max()
  expect Plan.at(yard, step * 10).seating.places() == counts[step]
}

test "every carpet is drawn square to the qibla, behind the imam's line" (
  sketch: Sketch,
  slide: Across,
) {
  set_time_limit(120s)
  yard = sketch.drawn()
  if yard.problem() is not none { return }
  for stretch in Plan.at(yard, slide).seating.stretches {
    rect = stretch.rect
    front = yard.frame().row_line(rect.left, rect.right, rect.top)
    expect rect.top >= 0
    expect distance(on_drawing(yard, rect.left, rect.top), front.from, front.from) < 1.0
    expect distance(on_drawing(yard, rect.right, rect.top), front.to, front.to) < 1.0
  }
}

test "every way out has room to walk, and ends in the middle of an exit" (sketch: Sketch) {
  set_time_limit(120s)
  yard = sketch.drawn()
  if yard.problem() is not none { return }
  seating = Plan.at(yard, 0).seating
  for stretch in seating.stretches {
    for leg in stretch.way_out {
      for tenth in 0..=10 {
        step = leg.at(F64(tenth) / 10.0)
        walker = on_drawing(yard, step.x, step.y)
        expect yard.items.all(item => item is :aisle(_) or room_beside(item, walker) > 372.0)
      }
    }

    end = stretch.way_out[stretch.way_out.size - 1].to
    :door(door) = yard.items[seating.floor.exits[stretch.exit].item] else panic("it's a door")
    middle = yard.doorway(door).line.at(0.5)
    expect door.is_exit and distance(on_drawing(yard, end.x, end.y), middle, middle) < 3.0
  }
}

test "no free floor is wasted" (sketch: Sketch, slide: Across) {
  set_time_limit(120s)
  drawn = sketch.drawn()
  yard = Courtyard { ..drawn, items: drawn.items.filter(item => item is not :barrier(_)) }
  if yard.problem() is not none { return }
  plan = Plan.at(yard, slide)
  taken = plan.seating.stretches.map(it => it.rect) + plan.cut_off.map(it => it.rect)
  (width, depth) = (2 * yard.sizes.place_width, yard.sizes.row_depth)
  for row in 0..20 {
    for left in -20_000..20_000 by 900 {
      top = slide + row * depth
      pair = Rect { left, top, right: left + width, bottom: top + depth }
      if not taken.any(rect => rect.overlaps(pair)) { expect not is_plainly_free(yard, pair) }
    }
  }
}

// Whether it's men's floor, with 20 cm to spare all round and no door near it.
fn is_plainly_free(yard: Courtyard, rect: Rect) -> Bool {
  middle = on_drawing(yard, rect.middle().x, rect.middle().y)
  is_within(middle, yard.corners) and spots_in(yard, rect, -200).all(place => {
    yard.items.all(item => room_beside(item, place) > 0.0 and not is_near_door(yard, item, place))
      and is_within(place, yard.corners)
      and group_at(yard, place) == :men
  })
}

fn is_near_door(yard: Courtyard, item: Item, from: Spot) -> Bool {
  :door(door) = item else return false
  doorway = yard.doorway(door).line
  distance(from, doorway.from, doorway.to) < 1750.0
}
