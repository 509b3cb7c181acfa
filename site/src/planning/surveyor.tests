// Checks plans for made-up courtyards as a surveyor would, on the drawing itself. It uses
// arithmetic.tests, so that it doesn't share the planner's mistakes.
import ../geometry/plane { Point, Rect, Segment }
import ./advice
import ./arithmetic {
  Spot, distance, gap_for, gaps_in, group_at, is_within, nearest, on_drawing, room_among_obstacles,
  room_beside, room_beside_landing, solid_spots, spots_in,
}
import ./courtyard { Area, Courtyard, Item }
import ./crooked_courts { Across, Cut, Shift, Sketch, pieces_of, with_mens_areas }
import ./plan { Plan, places_by_slide, totals }
import ./sketches { at, barrier, on_marks, pillar }

test "every place is on free floor of its own group, and no proposal is refused" (
  sketch: Sketch,
  slide: Across,
) {
  set_time_limit(120s)
  yard = sketch.drawn()
  if yard.problem() is none { expect_free_floor(yard, slide) }
}

pub fn expect_free_floor(yard: Courtyard, slide: Int) {
  plan = Plan.at(yard, slide)
  expect plan.refused == 0
  doors = gaps_in(yard, _ => true)
  for stretch in plan.seating.stretches {
    for place in spots_in(yard, stretch.rect, 3) {
      expect is_within(place, yard.corners) and group_at(yard, place) == stretch.group
      expect yard.items.all(item => room_beside(item, place) >= 0.0)
      expect doors.all(gap => room_beside_landing(gap, place) >= 0.0)
    }
  }
}

// The proofs leave out a plan that had a stretch refused, so this looks for one at the chosen
// slide.
test "the best slide seats as many as were counted, and no fewer than another" (
  sketch: Sketch,
  other: Across,
) {
  set_time_limit(120s)
  yard = sketch.drawn()
  if yard.problem() is not none { return }
  counts = places_by_slide(yard)
  best = Plan.with_counts(yard, counts)
  step = other % counts.size
  expect best.refused == 0 and best.seating.places() == totals(counts).max()
  expect Plan.at(yard, step * 10).seating.places() == counts[step].total
}

test "every carpet is drawn square to the qibla, behind the imam's line" (
  sketch: Sketch,
  slide: Across,
) {
  set_time_limit(120s)
  yard = sketch.drawn()
  if yard.problem() is not none { return }
  for stretch in Plan.at(yard, slide).seating.stretches {
    rect = stretch.rect
    front = yard.frame().row_line(rect.left, rect.right, rect.top)
    expect rect.top >= 0
    expect distance(on_drawing(yard, rect.left, rect.top), front.from, front.from) < 1.0
    expect distance(on_drawing(yard, rect.right, rect.top), front.to, front.to) < 1.0
  }
}

test "every way out has room to walk, and ends in the middle of an exit" (sketch: Sketch) {
  set_time_limit(120s)
  yard = sketch.drawn()
  if yard.problem() is none { expect_room_to_walk(yard) }
}

pub fn expect_room_to_walk(yard: Courtyard) {
  seating = Plan.at(yard, 0).seating
  solid = solid_spots(yard)
  for stretch in seating.stretches {
    for leg in stretch.way_out {
      from = nearest(on_drawing(yard, leg.from.x, leg.from.y))
      to = nearest(on_drawing(yard, leg.to.x, leg.to.y))
      expect solid.all(wall => distance(wall, from, to) > 372.0)
      for tenth in 0..=10 {
        step = leg.at(F64(tenth) / 10.0)
        walker = on_drawing(yard, step.x, step.y)
        expect room_among_obstacles(yard, walker) > 372.0
      }
    }

    end = stretch.way_out[stretch.way_out.size - 1].to
    :door(door) = yard.items[seating.floor.exits[stretch.exit].item] else panic("it's a door")
    middle = yard.doorway(door).line.at(0.5)
    expect door.is_exit and distance(on_drawing(yard, end.x, end.y), middle, middle) < 3.0
    expect distance(gap_for(yard, door).middle, middle, middle) < 3.0
  }
}

test "no walk starts or stops in an obstacle of any size, and an exit that's in one isn't open" (
  sketch: Sketch,
  shift: (Shift, Shift),
  width: Across,
) {
  drawn = sketch.drawn()
  (x, y) = (800 + shift.0, 1600 + shift.1)
  by_the_exit = each(pillar(x, y, 10 + width), barrier(x - 200, y, x + 200, y, 10 + width))
  yard = Courtyard { ..drawn, items: drawn.items + [by_the_exit] }
  if yard.problem() is not none { return }
  plan = Plan.at(yard, 0)
  for point in plan.ways.open_points() {
    expect room_among_obstacles(yard, on_drawing(yard, point.x, point.y)) > 372.0
  }

  for way_out in plan.seating.floor.exits {
    if plan.ways.is_open(way_out) {
      expect room_among_obstacles(yard, on_drawing(yard, way_out.at.x, way_out.at.y)) > 372.0
    }
  }
}

// Round ends are taken for polygons, whose corners stand out by 2% of a half width of up to 1 m.
const polygon_slack = 25.0

test "every way out goes along its own row, and then keeps to the aisles" (sketch: Sketch) {
  set_time_limit(120s)
  yard = sketch.drawn()
  if yard.problem() is none { expect_ways_in_aisles(yard) }
}

pub fn expect_ways_in_aisles(yard: Courtyard) {
  doors = gaps_in(yard, _ => true)
  aisles = yard.items.filter(item => item is :aisle(_))
  for stretch in Plan.at(yard, 0).seating.stretches {
    expect stretch.way_out[0].from.y == stretch.way_out[0].to.y
    for leg in stretch.way_out[1..] {
      for tenth in 0..=10 {
        step = leg.at(F64(tenth) / 10.0)
        walker = on_drawing(yard, step.x, step.y)
        expect aisles.any(item => room_beside(item, walker) < polygon_slack)
          or doors.any(gap => room_beside_landing(gap, walker) < polygon_slack)
      }
    }
  }
}

test "no free floor is wasted" (sketch: Sketch, slide: Across) {
  set_time_limit(120s)
  drawn = sketch.drawn()
  yard = Courtyard { ..drawn, items: drawn.items.filter(item => item is not :barrier(_)) }
  if yard.problem() is not none { return }
  plan = Plan.at(yard, slide)
  taken = plan.seating.stretches.map(it => it.rect) + plan.cut_off.map(it => it.rect)
  (width, depth) = (yard.sizes.fewest_places * yard.sizes.place_width, yard.sizes.row_depth)
  for row in 0..20 {
    for left in -20_000..20_000 by 900 {
      top = slide + row * depth
      shortest = Rect { left, top, right: left + width, bottom: top + depth }
      if not taken.any(rect => rect.overlaps(shortest)) {
        expect not is_plainly_free(yard, shortest)
      }
    }
  }
}

// Whether it's men's floor, with 20 cm to spare all round and no door near it.
fn is_plainly_free(yard: Courtyard, rect: Rect) -> Bool {
  middle = on_drawing(yard, rect.middle().x, rect.middle().y)
  is_within(middle, yard.corners) and spots_in(yard, rect, -200).all(place => {
    yard.items.all(item => room_beside(item, place) > 0.0 and not is_near_door(yard, item, place))
      and is_within(place, yard.corners)
      and group_at(yard, place) == :men
  })
}

fn is_near_door(yard: Courtyard, item: Item, from: Spot) -> Bool {
  :door(door) = item else return false
  doorway = yard.doorway(door).line
  distance(from, doorway.from, doorway.to) < 1750.0
}

// The claims would all hold if the search called every stretch cut off.
test "no stretch is left out that has a clear walk along its row into an open aisle" (
  sketch: Sketch,
  slide: Across,
) {
  set_time_limit(120s)
  yard = sketch.drawn()
  if yard.problem() is not none { return }
  plan = Plan.at(yard, slide)

  // A row joins an aisle where it first meets it, so a red part may hide an open one further on.
  if advice.for_plan(yard, plan, []).any(note => note is :dead_aisle(_)) { return }
  taken = plan.seating.stretches.map(it => it.rect) + plan.cut_off.map(it => it.rect)
  solid = solid_spots(yard)
  for run in plan.cut_off {
    y = run.rect.middle().y
    for open in plan.ways.open_points().filter(point => (point.y - y).abs() <= 250) {
      end = if open.x < run.rect.left { run.rect.left } else { run.rect.right }
      walk = Rect { left: min(end, open.x), top: y - 1, right: max(end, open.x), bottom: y + 1 }
      expect taken.any(rect => rect.overlaps(walk)) or not has_room_to_spare(yard, solid, walk)
    }
  }
}

// Whether all of it is 70 cm from every wall and obstacle.
fn has_room_to_spare(yard: Courtyard, solid: [Spot], walk: Rect) -> Bool {
  spots_in(yard, walk, 0).all(walker => {
    solid.all(wall => (wall.x - walker.x).hypot(wall.y - walker.y) > 700.0)
      and yard.items.all(item => item is :aisle(_) or room_beside(item, walker) > 700.0)
  })
}

const past_the_walls = Rect { left: -4000, top: -4000, right: 20_000, bottom: 20_000 }

test "however a group's floor is cut into areas, it holds the same stretches" (
  sketch: Sketch,
  cuts: [Cut; 4],
  slide: Across,
) {
  set_time_limit(120s)
  whole = with_mens_areas(sketch, pieces_of(past_the_walls, []))
  yard = with_mens_areas(sketch, pieces_of(past_the_walls, cuts))
  if yard.problem() is not none { return }
  (plan, expected) = (Plan.at(yard, slide), Plan.at(whole, slide))
  expect plan.refused == 0
  expect plan.seating.stretches.map(it => it.rect) == expected.seating.stretches.map(it => it.rect)
  expect plan.cut_off.map(it => it.rect) == expected.cut_off.map(it => it.rect)
  expect Plan.at(on_marks(yard), slide).seating.stretches.map(it => it.rect)
    == Plan.at(on_marks(whole), slide).seating.stretches.map(it => it.rect)
}

test "no area is said to have no room while a stretch of its group lies on it" (
  sketch: Sketch,
  slide: Across,
) {
  set_time_limit(120s)
  yard = sketch.drawn()
  if yard.problem() is not none { return }
  plan = Plan.at(yard, slide)
  notes = advice.for_plan(yard, plan, [])
  for index, item in yard.items {
    :area(drawn) = item else continue
    is_used = plan.seating.stretches.any(stretch => {
      stretch.group == drawn.group
        and spots_in(yard, stretch.rect, 3).any(place => is_within(place, drawn.corners))
    })

    expect not (is_used and notes.has(:empty_area(index)))
  }
}

test "no stretch lies across a bare strip of a centimetre, at any angle" (
  sketch: Sketch,
  ends: (Across, Across),
  slide: Across,
) {
  set_time_limit(120s)
  (left, right) = (at(-400, ends.0), at(2000, ends.1))
  drop = (10.0 / Segment(left, right).angle().cos()).ceil().to_int_clamped()
  (low_left, low_right) = (Point(left.x, left.y + drop), Point(right.x, right.y + drop))
  front: List<Point> = [at(-400, -400), at(2000, -400), right, left]
  back: List<Point> = [low_left, low_right, at(2000, 2000), at(-400, 2000)]
  yard = with_mens_areas(sketch, [front, back].map(corners => :area(Area { group: :men, corners })))
  if yard.problem() is not none { return }
  plan = Plan.at(yard, slide)
  expect plan.refused == 0
  for stretch in plan.seating.stretches.filter(it => it.group == :men) {
    places = spots_in(yard, stretch.rect, 1)
    expect [front, back].any(corners => places.all(place => is_within(place, corners)))
  }
}
