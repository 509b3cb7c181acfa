// Checks plans for made-up courtyards as a surveyor would, on the drawing itself. It has its own
// slow arithmetic, so that it doesn't share the planner's mistakes.
import ../geometry/plane { Point, Rect, Segment }
import ./advice
import ./courtyard { Area, Courtyard, Door, Group, Item, Sizes }
import ./plan { Plan, places_by_slide, totals }
import ./sketches { aisle, area, at, barrier, exit, on_marks, pillar, square_pillar }

type Across = Int where 0 <= it <= 1600
type Shift = Int where -300 <= it <= 300
type Width = Int where 80 <= it <= 200
type Few = Int where 1 <= it <= 3

pub type Addition =
  | aisle(Across, Across, Across, Across, Width)
  | barrier(Across, Across, Across, Across)
  | pillar(Across, Across, Width)
  | square_pillar(Across, Across, Width)
  | exit(Across, Across, Width)
  | locked_door(Across, Across, Width)
  | area(Group, Across, Across)
  | three_cornered_area(Group, Across, Across, Shift)

pub data Sketch {
  shifts: [Shift; 8],
  has_notch: Bool,
  is_anticlockwise: Bool,
  imam: (Shift, Shift),
  qibla: courtyard.Bearing,
  plan_top: courtyard.Bearing,
  sizes: (courtyard.PlaceWidth, courtyard.RowDepth),
  chair_width: courtyard.PlaceWidth = 750,
  fewest_places: Few = 2,
  additions: [Addition; 6],
}

// A crooked courtyard of about 16 m each way, with a cross of aisles that leads to an exit.
pub fn Sketch.drawn(self) -> Courtyard {
  s = @shifts
  var corners: List<Point> = [at(s[0], s[1]), at(1600 + s[2], s[3]), at(1600 + s[4], 1600 + s[5])]
  corners.extend([at(1000, 1600), at(600, 1600), at(s[6], 1600 + s[7])])
  if @has_notch { corners.insert(1, at(1100, 450)) }
  if @is_anticlockwise { corners.reverse() }
  items: List<Item> = [
    exit(800, 1600),
    aisle(800, 1600, 800, 0),
    aisle(0, 800, 1600, 800),
    area(:men, -300, -300, 1900, 1900),
  ]

  // An aisle or a barrier that's too short to draw would spoil the whole sketch.
  additions = @additions
    .map(addition => item_for(addition))
    .filter(item => { sketches.bare_hall([item]).problem() is none })

  Courtyard {
    corners,
    items: items + additions,
    imam: at(800 + 3 * @imam.0, 800 + 3 * @imam.1),
    qibla: @qibla,
    plan_top: @plan_top,
    sizes: Sizes {
      place_width: @sizes.0,
      chair_width: @chair_width,
      row_depth: @sizes.1,
      fewest_places: @fewest_places,
    },
  }
}

fn item_for(addition: Addition) -> Item {
  match addition {
    :aisle(x1, y1, x2, y2, width) => aisle(x1, y1, x2, y2, width)
    :barrier(x1, y1, x2, y2) => barrier(x1, y1, x2, y2)
    :pillar(x, y, width) => pillar(x, y, width)
    :square_pillar(x, y, width) => square_pillar(x, y, width)
    :exit(x, y, width) => exit(x, y, width)
    :locked_door(x, y, width) => :door(Door { at: at(x, y), width: width * 10, is_exit: false })
    :area(group, x, y) => area(group, x - 300, y - 200, x + 300, y + 200)
    :three_cornered_area(group, x, y, lean) => :area(Area {
      group,
      corners: [at(x - 600, y + lean), at(x + 600, y - lean), at(x + lean, y + 900)],
    })
  }
}

pub data Spot { x: F64, y: F64 }

pub fn spot(point: Point) -> Spot { Spot { x: F64(point.x), y: F64(point.y) } }

// How far east and north a step toward this bearing goes.
fn east_and_north(bearing: courtyard.Bearing) -> (F64, F64) {
  angle = (F64(bearing) / 10.0).to_radians()
  (angle.sin(), angle.cos())
}

// Where a point that's to the imam's right and behind him is on the drawing. It goes by way of the
// compass, and never takes one bearing from the other as the planner does.
pub fn on_drawing(yard: Courtyard, right: Int, behind: Int) -> Spot {
  (qibla_east, qibla_north) = east_and_north(yard.qibla)
  east = F64(right) * qibla_north - F64(behind) * qibla_east
  north = -F64(right) * qibla_east - F64(behind) * qibla_north
  (top_east, top_north) = east_and_north(yard.plan_top)
  Spot {
    x: F64(yard.imam.x) + east * top_north - north * top_east,
    y: F64(yard.imam.y) - east * top_east - north * top_north,
  }
}

test "on a drawing whose top faces east, north is to the left" {
  yard = Courtyard { ..courtyard.rectangle(6000, 4000), qibla: 0, plan_top: 900 }
  found = on_drawing(yard, 200, 1000)
  expect found.x.is_near(4000.0, 0.001) and found.y.is_near(-200.0, 0.001)
}

// These go round the rectangle's edge and across its middle, 15 cm apart at most.
fn spots_in(yard: Courtyard, rect: Rect, inset: Int) -> List<Spot> {
  (width, depth) = (rect.right - rect.left - 2 * inset, rect.bottom - rect.top - 2 * inset)
  (across, down) = (width.ceil_div(150), depth.ceil_div(150))
  var spots = List<Spot>()
  for i in 0..=across {
    for j in 0..=down {
      (right, behind) =
        (rect.left + inset + width * i / across, rect.top + inset + depth * j / down)
      spots.push(on_drawing(yard, right, behind))
    }
  }

  spots
}

pub fn distance(from: Spot, start: Point, end: Point) -> F64 {
  (a, b) = (spot(start), spot(end))
  (length, to_a, to_b) = (
    (b.x - a.x).hypot(b.y - a.y),
    (from.x - a.x).hypot(from.y - a.y),
    (from.x - b.x).hypot(from.y - b.y),
  )

  if length == 0.0 or (to_a * to_a - to_b * to_b).abs() >= length * length {
    return min(to_a, to_b)
  }

  ((b.x - a.x) * (from.y - a.y) - (b.y - a.y) * (from.x - a.x)).abs() / length
}

// From inside an outline, its corners go a whole turn round you.
pub fn is_within(from: Spot, corners: [Point]) -> Bool {
  var turn = 0.0
  for i, corner in corners {
    (a, b) = (spot(corner), spot(corners[(i + 1) % corners.size]))
    (ax, ay, bx, by) = (a.x - from.x, a.y - from.y, b.x - from.x, b.y - from.y)
    turn += (ax * by - ay * bx).atan2(ax * bx + ay * by)
  }

  turn.abs() > 3.0
}

fn group_at(yard: Courtyard, from: Spot) -> Group? {
  Group.all.first_where(group => yard.items.any(item => {
    item is :area(it) and it.group == group and is_within(from, it.corners)
  }))
}

// How far the spot is from the edge of an aisle or an obstacle, which is negative inside it.
pub fn room_beside(item: Item, from: Spot) -> F64 {
  match item {
    :aisle(it) => distance(from, it.line.from, it.line.to) - F64(it.width) / 2.0
    :pillar(it) if it.is_round => distance(from, it.at, it.at) - F64(it.width) / 2.0
    :pillar(it) =>
      room_beside_box(from.x - F64(it.at.x), from.y - F64(it.at.y), F64(it.width), F64(it.width))
    :barrier(it) => room_beside_strip(it.line, it.width, from)
    else => F64.infinity()
  }
}

fn room_beside_strip(line: Segment, width: Int, from: Spot) -> F64 {
  (a, b) = (spot(line.from), spot(line.to))
  (dx, dy, x, y) = (b.x - a.x, b.y - a.y, from.x - (a.x + b.x) / 2.0, from.y - (a.y + b.y) / 2.0)
  length = dx.hypot(dy)
  room_beside_box((x * dx + y * dy) / length, (y * dx - x * dy) / length, length, F64(width))
}

// `x` and `y` are measured from the box's middle, along its length and its width.
fn room_beside_box(x: F64, y: F64, length: F64, width: F64) -> F64 {
  (past_end, past_side) = (x.abs() - length / 2.0, y.abs() - width / 2.0)
  if past_end > 0.0 and past_side > 0.0 {
    past_end.hypot(past_side)
  } else {
    max(past_end, past_side)
  }
}

// The middle of a door's gap, and a step of a millimetre into the courtyard from there.
data Gap { wall: Size, middle: Spot, width: F64, inward: Spot }

fn wall_of(yard: Courtyard, index: Size) -> (Point, Point) {
  (yard.corners[index], yard.corners[(index + 1) % yard.corners.size])
}

fn moved(from: Spot, step: Spot, length: F64) -> Spot {
  Spot { x: from.x + length * step.x, y: from.y + length * step.y }
}

fn step_along(from: Point, to: Point) -> Spot {
  length = distance(spot(from), to, to)
  Spot { x: F64(to.x - from.x) / length, y: F64(to.y - from.y) / length }
}

// Two walls are often equally near to a door, so the planner's choice is checked and then used.
fn gap_for(yard: Courtyard, door: Door) -> Gap {
  wall = yard.doorway(door).wall
  (from, to) = wall_of(yard, wall)
  for other in 0..yard.corners.size {
    (start, end) = wall_of(yard, other)
    expect distance(spot(door.at), from, to) < distance(spot(door.at), start, end) + 0.001
  }

  (length, step) = (distance(spot(from), to, to), step_along(from, to))
  width = min(F64(door.width), length)
  along = F64(door.at.x - from.x) * step.x + F64(door.at.y - from.y) * step.y
  middle = moved(spot(from), step, along.clamp(width / 2.0, length - width / 2.0))
  (right, left) = (Spot { x: -step.y, y: step.x }, Spot { x: step.y, y: -step.x })
  Gap {
    wall,
    middle,
    width,
    inward: if is_within(moved(middle, right, 1.0), yard.corners) { right } else { left },
  }
}

pub fn gap_width(yard: Courtyard, door: Door) -> F64 { gap_for(yard, door).width }

fn gaps_in(yard: Courtyard, is_wanted: fn(Door) -> Bool) -> List<Gap> {
  yard.items.filter_map(item => if item is :door(door) and is_wanted(door) {
    some(gap_for(yard, door))
  } else {
    none
  })
}

fn nearest(place: Spot) -> Point { Point.nearest(place.x, place.y) }

// A landing is as wide as its door, and runs for 70 cm before its round end.
fn room_beside_landing(gap: Gap, from: Spot) -> F64 {
  distance(from, nearest(gap.middle), nearest(moved(gap.middle, gap.inward, 700.0)))
    - gap.width / 2.0
}

// These are 10 cm apart along the walls, with none in an exit.
fn solid_spots(yard: Courtyard) -> List<Spot> {
  exits = gaps_in(yard, door => door.is_exit)
  var spots = List<Spot>()
  for wall in 0..yard.corners.size {
    (from, to) = wall_of(yard, wall)
    for along in 0..distance(spot(from), to, to).to_int_clamped() by 100 {
      here = moved(spot(from), step_along(from, to), F64(along))
      is_open = exits.any(gap => {
        gap.wall == wall
          and (here.x - gap.middle.x).hypot(here.y - gap.middle.y) < gap.width / 2.0 + 2.0
      })

      if not is_open { spots.push(here) }
    }
  }

  spots
}

test "every place is on free floor of its own group, and no proposal is refused" (
  sketch: Sketch,
  slide: Across,
) {
  set_time_limit(120s)
  yard = sketch.drawn()
  if yard.problem() is none { expect_free_floor(yard, slide) }
}

pub fn expect_free_floor(yard: Courtyard, slide: Int) {
  plan = Plan.at(yard, slide)
  expect plan.refused == 0
  doors = gaps_in(yard, _ => true)
  for stretch in plan.seating.stretches {
    for place in spots_in(yard, stretch.rect, 3) {
      expect is_within(place, yard.corners) and group_at(yard, place) == stretch.group
      expect yard.items.all(item => room_beside(item, place) >= 0.0)
      expect doors.all(gap => room_beside_landing(gap, place) >= 0.0)
    }
  }
}

// The proofs leave out a plan that had a stretch refused, so this looks for one at the chosen
// slide.
test "the best slide seats as many as were counted, and no fewer than another" (
  sketch: Sketch,
  other: Across,
) {
  set_time_limit(120s)
  yard = sketch.drawn()
  if yard.problem() is not none { return }
  counts = places_by_slide(yard)
  best = Plan.with_counts(yard, counts)
  step = other % counts.size
  expect best.refused == 0 and best.seating.places() == totals(counts).max()
  expect Plan.at(yard, step * 10).seating.places() == counts[step].total
}

test "every carpet is drawn square to the qibla, behind the imam's line" (
  sketch: Sketch,
  slide: Across,
) {
  set_time_limit(120s)
  yard = sketch.drawn()
  if yard.problem() is not none { return }
  for stretch in Plan.at(yard, slide).seating.stretches {
    rect = stretch.rect
    front = yard.frame().row_line(rect.left, rect.right, rect.top)
    expect rect.top >= 0
    expect distance(on_drawing(yard, rect.left, rect.top), front.from, front.from) < 1.0
    expect distance(on_drawing(yard, rect.right, rect.top), front.to, front.to) < 1.0
  }
}

test "every way out has room to walk, and ends in the middle of an exit" (sketch: Sketch) {
  set_time_limit(120s)
  yard = sketch.drawn()
  if yard.problem() is none { expect_room_to_walk(yard) }
}

pub fn expect_room_to_walk(yard: Courtyard) {
  seating = Plan.at(yard, 0).seating
  solid = solid_spots(yard)
  for stretch in seating.stretches {
    for leg in stretch.way_out {
      from = nearest(on_drawing(yard, leg.from.x, leg.from.y))
      to = nearest(on_drawing(yard, leg.to.x, leg.to.y))
      expect solid.all(wall => distance(wall, from, to) > 372.0)
      for tenth in 0..=10 {
        step = leg.at(F64(tenth) / 10.0)
        walker = on_drawing(yard, step.x, step.y)
        expect room_among_obstacles(yard, walker) > 372.0
      }
    }

    end = stretch.way_out[stretch.way_out.size - 1].to
    :door(door) = yard.items[seating.floor.exits[stretch.exit].item] else panic("it's a door")
    middle = yard.doorway(door).line.at(0.5)
    expect door.is_exit and distance(on_drawing(yard, end.x, end.y), middle, middle) < 3.0
    expect distance(gap_for(yard, door).middle, middle, middle) < 3.0
  }
}

test "no walk starts or stops in an obstacle of any size, and an exit that's in one isn't open" (
  sketch: Sketch,
  shift: (Shift, Shift),
  width: Across,
) {
  drawn = sketch.drawn()
  (x, y) = (800 + shift.0, 1600 + shift.1)
  by_the_exit = each(pillar(x, y, 10 + width), barrier(x - 200, y, x + 200, y, 10 + width))
  yard = Courtyard { ..drawn, items: drawn.items + [by_the_exit] }
  if yard.problem() is not none { return }
  plan = Plan.at(yard, 0)
  for point in plan.ways.open_points() {
    expect room_among_obstacles(yard, on_drawing(yard, point.x, point.y)) > 372.0
  }

  for way_out in plan.seating.floor.exits {
    if plan.ways.is_open(way_out) {
      expect room_among_obstacles(yard, on_drawing(yard, way_out.at.x, way_out.at.y)) > 372.0
    }
  }
}

fn room_among_obstacles(yard: Courtyard, from: Spot) -> F64 {
  var least = F64.infinity()
  for item in yard.items {
    if item is not :aisle(_) { least = min(least, room_beside(item, from)) }
  }

  least
}

// Round ends are taken for polygons, whose corners stand out by 2% of a half width of up to 1 m.
const polygon_slack = 25.0

test "every way out goes along its own row, and then keeps to the aisles" (sketch: Sketch) {
  set_time_limit(120s)
  yard = sketch.drawn()
  if yard.problem() is none { expect_ways_in_aisles(yard) }
}

pub fn expect_ways_in_aisles(yard: Courtyard) {
  doors = gaps_in(yard, _ => true)
  aisles = yard.items.filter(item => item is :aisle(_))
  for stretch in Plan.at(yard, 0).seating.stretches {
    expect stretch.way_out[0].from.y == stretch.way_out[0].to.y
    for leg in stretch.way_out[1..] {
      for tenth in 0..=10 {
        step = leg.at(F64(tenth) / 10.0)
        walker = on_drawing(yard, step.x, step.y)
        expect aisles.any(item => room_beside(item, walker) < polygon_slack)
          or doors.any(gap => room_beside_landing(gap, walker) < polygon_slack)
      }
    }
  }
}

test "no free floor is wasted" (sketch: Sketch, slide: Across) {
  set_time_limit(120s)
  drawn = sketch.drawn()
  yard = Courtyard { ..drawn, items: drawn.items.filter(item => item is not :barrier(_)) }
  if yard.problem() is not none { return }
  plan = Plan.at(yard, slide)
  taken = plan.seating.stretches.map(it => it.rect) + plan.cut_off.map(it => it.rect)
  (width, depth) = (yard.sizes.fewest_places * yard.sizes.place_width, yard.sizes.row_depth)
  for row in 0..20 {
    for left in -20_000..20_000 by 900 {
      top = slide + row * depth
      shortest = Rect { left, top, right: left + width, bottom: top + depth }
      if not taken.any(rect => rect.overlaps(shortest)) {
        expect not is_plainly_free(yard, shortest)
      }
    }
  }
}

// Whether it's men's floor, with 20 cm to spare all round and no door near it.
fn is_plainly_free(yard: Courtyard, rect: Rect) -> Bool {
  middle = on_drawing(yard, rect.middle().x, rect.middle().y)
  is_within(middle, yard.corners) and spots_in(yard, rect, -200).all(place => {
    yard.items.all(item => room_beside(item, place) > 0.0 and not is_near_door(yard, item, place))
      and is_within(place, yard.corners)
      and group_at(yard, place) == :men
  })
}

fn is_near_door(yard: Courtyard, item: Item, from: Spot) -> Bool {
  :door(door) = item else return false
  doorway = yard.doorway(door).line
  distance(from, doorway.from, doorway.to) < 1750.0
}

// The claims would all hold if the search called every stretch cut off.
test "no stretch is left out that has a clear walk along its row into an open aisle" (
  sketch: Sketch,
  slide: Across,
) {
  set_time_limit(120s)
  yard = sketch.drawn()
  if yard.problem() is not none { return }
  plan = Plan.at(yard, slide)

  // A row joins an aisle where it first meets it, so a red part may hide an open one further on.
  if advice.for_plan(yard, plan, []).any(note => note is :dead_aisle(_)) { return }
  taken = plan.seating.stretches.map(it => it.rect) + plan.cut_off.map(it => it.rect)
  solid = solid_spots(yard)
  for run in plan.cut_off {
    y = run.rect.middle().y
    for open in plan.ways.open_points().filter(point => (point.y - y).abs() <= 250) {
      end = if open.x < run.rect.left { run.rect.left } else { run.rect.right }
      walk = Rect { left: min(end, open.x), top: y - 1, right: max(end, open.x), bottom: y + 1 }
      expect taken.any(rect => rect.overlaps(walk)) or not has_room_to_spare(yard, solid, walk)
    }
  }
}

// Whether all of it is 70 cm from every wall and obstacle.
fn has_room_to_spare(yard: Courtyard, solid: [Spot], walk: Rect) -> Bool {
  spots_in(yard, walk, 0).all(walker => {
    solid.all(wall => (wall.x - walker.x).hypot(wall.y - walker.y) > 700.0)
      and yard.items.all(item => item is :aisle(_) or room_beside(item, walker) > 700.0)
  })
}

// Cuts a four-cornered piece from a point on one side to a point on the side across from it. The
// first half reaches `overlap` tenths past the cut.
data Cut { piece: u8, is_turned: Bool, from: Tenths, to: Tenths, overlap: Overlap }

type Tenths = Int where 1 <= it <= 8
type Overlap = Int where 0 <= it <= 1

// These cover the same floor as `whole`, and go round either way.
fn pieces_of(whole: Rect, cuts: [Cut]) -> List<Item> {
  var pieces: List<List<Point>> = [whole.corners()]
  for cut in cuts {
    piece = pieces.remove(Int(cut.piece) % pieces.size)
    first = if cut.is_turned { 1 } else { 0 }
    [a, b, c, d] = (piece[first..] + piece[..first]) else panic("a piece has four corners")
    (near, far) = (Segment(a, b), Segment(d, c))
    (from, to, more) = (F64(cut.from) / 10.0, F64(cut.to) / 10.0, F64(cut.overlap) / 10.0)
    pieces.push([a, near.at(from + more), far.at(to + more), d])
    pieces.insert(0, [near.at(from), far.at(to), c, b])
  }

  pieces.map(corners => Item.area(Area { group: :men, corners }))
}

// The sketch with these areas in place of its men's.
fn with_mens_areas(sketch: Sketch, areas: [Item]) -> Courtyard {
  drawn = sketch.drawn()
  others = drawn.items.filter(item => not (item is :area(it) and it.group == :men))
  Courtyard { ..drawn, items: areas + others }
}

const past_the_walls = Rect { left: -4000, top: -4000, right: 20_000, bottom: 20_000 }

test "however a group's floor is cut into areas, it holds the same stretches" (
  sketch: Sketch,
  cuts: [Cut; 4],
  slide: Across,
) {
  set_time_limit(120s)
  whole = with_mens_areas(sketch, pieces_of(past_the_walls, []))
  yard = with_mens_areas(sketch, pieces_of(past_the_walls, cuts))
  if yard.problem() is not none { return }
  (plan, expected) = (Plan.at(yard, slide), Plan.at(whole, slide))
  expect plan.refused == 0
  expect plan.seating.stretches.map(it => it.rect) == expected.seating.stretches.map(it => it.rect)
  expect plan.cut_off.map(it => it.rect) == expected.cut_off.map(it => it.rect)
  expect Plan.at(on_marks(yard), slide).seating.stretches.map(it => it.rect)
    == Plan.at(on_marks(whole), slide).seating.stretches.map(it => it.rect)
}

test "no area is said to have no room while a stretch of its group lies on it" (
  sketch: Sketch,
  slide: Across,
) {
  set_time_limit(120s)
  yard = sketch.drawn()
  if yard.problem() is not none { return }
  plan = Plan.at(yard, slide)
  notes = advice.for_plan(yard, plan, [])
  for index, item in yard.items {
    :area(drawn) = item else continue
    is_used = plan.seating.stretches.any(stretch => {
      stretch.group == drawn.group
        and spots_in(yard, stretch.rect, 3).any(place => is_within(place, drawn.corners))
    })

    expect not (is_used and notes.has(:empty_area(index)))
  }
}

test "no stretch lies across a bare strip of a centimetre, at any angle" (
  sketch: Sketch,
  ends: (Across, Across),
  slide: Across,
) {
  set_time_limit(120s)
  (left, right) = (at(-400, ends.0), at(2000, ends.1))
  drop = (10.0 / Segment(left, right).angle().cos()).ceil().to_int_clamped()
  (low_left, low_right) = (Point(left.x, left.y + drop), Point(right.x, right.y + drop))
  front: List<Point> = [at(-400, -400), at(2000, -400), right, left]
  back: List<Point> = [low_left, low_right, at(2000, 2000), at(-400, 2000)]
  yard = with_mens_areas(sketch, [front, back].map(corners => :area(Area { group: :men, corners })))
  if yard.problem() is not none { return }
  plan = Plan.at(yard, slide)
  expect plan.refused == 0
  for stretch in plan.seating.stretches.filter(it => it.group == :men) {
    places = spots_in(yard, stretch.rect, 1)
    expect [front, back].any(corners => places.all(place => is_within(place, corners)))
  }
}
