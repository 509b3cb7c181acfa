// Shares out the exits of made-up courtyards as an usher would, one slow step after another.
import ../geometry/plane { Rect }
import ./arithmetic { gap_width }
import ./courtyard { Courtyard, Door, Group }
import ./crooked_courts { Addition, Evening, Sketch, Slide, with_no_rules }
import ./floor { Floor }
import ./plan { Plan, places_by_slide, totals }
import ./rows { Run }
import ./surveyor { expect_room_to_walk, expect_ways_in_aisles }
import ./walkways { Walkways }

fn exits_of(yard: Courtyard) -> List<Door> {
  yard.items.filter_map(item => if item is :door(it) and it.is_exit { some(it) } else { none })
}

fn is_ticked(door: Door, group: Group) -> Bool {
  [
    (Group.men, door.ticks.men),
    (Group.women, door.ticks.women),
    (Group.chairs, door.ticks.chairs),
  ].has((group, true))
}

data Served { rect: Rect, exit: Size }
data Outcome { served: List<Served> = [], no_aisle: Int = 0, no_exit: Int = 0, full: Int = 0 }

fn served_in_turn(yard: Courtyard, runs: [Run]) -> Outcome {
  doors = exits_of(yard)
  var room = doors.map(door => {
    yard.people_per_metre.map(it => it * yard.doorway(door).width / 1000) else 1_000_000
  })

  var outcome = Outcome {}
  turns = [Group.chairs, Group.women, Group.men]
  for run in runs.sorted_by(it => (turns.find(it.group) else 0, it.rect.top, it.rect.left)) {
    nearest_first = run.ways
      .filter(way => is_ticked(doors[way.exit], run.group))
      .sorted_by(way => (way.length.round().to_int_clamped(), way.exit))
    most_room = nearest_first.map(way => room[way.exit]).max() else {
      if run.ways.is_empty() {
        outcome.no_aisle += run.places
      } else {
        outcome.no_exit += run.places
      }

      continue
    }

    way = nearest_first.first_where(it => room[it.exit] >= run.places)
      else nearest_first.first_where(it => room[it.exit] == most_room)
      else panic("one has the most room")
    places = if most_room < yard.sizes.fewest_places { 0 } else { min(run.places, room[way.exit]) }
    outcome.full += run.places - places
    room[way.exit] -= places
    if places == 0 { continue }
    var rect = run.rect
    cut = (rect.right - rect.left) / run.places * (run.places - places)
    if way.from.x < rect.middle().x { rect.right -= cut } else { rect.left += cut }
    outcome.served.push(Served { rect, exit: way.exit })
  }

  outcome.served.sort_by(it => (it.rect.top, it.rect.left))
  outcome
}

test "the plan is what serving each stretch in turn gives" (evening: Evening, slide: Slide) {
  set_time_limit(120s)
  yard = evening.drawn()
  if yard.problem() is not none { return }
  (plan, floor) = (Plan.at(yard, slide), Floor.of(yard))
  expect plan.refused == 0
  expect served_in_turn(yard, rows.lay(floor, Walkways.of(floor), slide)) == Outcome {
    served: plan.seating.stretches.map(it => Served { rect: it.rect, exit: it.exit }),
    no_aisle: plan.cut_off_places(),
    no_exit: plan.turned_away.filter(it => it.fate is :no_exit_for_group).sum(it => it.places),
    full: plan.turned_away.filter(it => it.fate is :exits_full).sum(it => it.places),
  }
}

test "no door is given more than its gap takes, or anyone that it isn't ticked for" (
  evening: Evening,
  slide: Slide,
) {
  set_time_limit(120s)
  yard = evening.drawn()
  if yard.problem() is not none { return }
  stretches = Plan.at(yard, slide).seating.stretches
  for index, door in exits_of(yard) {
    leaving = stretches.filter(it => it.exit == index)
    expect leaving.all(it => is_ticked(door, it.group))

    // A wall that's shorter than its door is measured to the millimetre.
    if yard.people_per_metre is some(figure) {
      expect F64(1000 * leaving.sum(it => it.places)) <= F64(figure) * gap_width(yard, door).round()
    }
  }
}

// Whether the pieces that lie on it fill it exactly.
fn is_made_of(whole: Rect, pieces: [Rect]) -> Bool {
  inside = pieces.filter(it => it.overlaps(whole))
  Rect.around(inside.flat_map(it => it.corners())) == whole
    and inside.sum(it => it.right - it.left) == whole.right - whole.left
}

test "a limit and ticks move no place, and lose none without saying so" (
  evening: Evening,
  slide: Slide,
) {
  set_time_limit(120s)
  yard = evening.drawn()
  if yard.problem() is none { expect_nothing_moved(yard, slide) }
}

test "ticks lose no stretch whose way steps out through its own exit, and back to its middle" {
  additions: [Addition; 6] = [
    :area(:chairs, 0, 0), :three_cornered_area(:chairs, 0, 0, 0), :locked_door(0, 0, 80),
    :barrier(1389, 732, 0, 0), :three_cornered_area(:chairs, 0, 0, 0), :aisle(0, 0, 0, 0, 80),
  ]

  sketch = Sketch {
    shifts: [0, 0, -267, 0, -223, 61, 0, 0],
    has_notch: false,
    is_anticlockwise: false,
    imam: (0, 0),
    qibla: 1826,
    plan_top: 3421,
    sizes: (450, 900),
    chair_width: 450,
    fewest_places: 1,
    additions,
  }

  expect_nothing_moved(Evening { sketch, figure: none, mixes: [1, 1, 1, 1] }.drawn(), 0)
}

test "ticks lose no stretch whose way steps out where two doors overlap" {
  sketch = Sketch {
    shifts: [0; 8],
    has_notch: false,
    is_anticlockwise: false,
    imam: (0, 0),
    qibla: 0,
    plan_top: 2995,
    sizes: (450, 900),
    chair_width: 450,
    fewest_places: 1,
    additions: [
      :exit(0, 0, 80), :exit(0, 0, 80), :exit(0, 0, 80), :exit(0, 0, 80), :exit(0, 116, 181),
      :exit(0, 192, 186),
    ],
  }

  expect_nothing_moved(Evening { sketch, figure: none, mixes: [1, 1, 1, 1] }.drawn(), 0)
}

test "ticks move no stretch whose other end steps over a threshold and back, past a pillar" {
  sketch = Sketch {
    shifts: [0; 8],
    has_notch: false,
    is_anticlockwise: false,
    imam: (-87, -9),
    qibla: 10,
    plan_top: 2091,
    sizes: (450, 922),
    chair_width: 450,
    fewest_places: 1,
    additions: [:pillar(0, 870, 80); 6],
  }

  expect_nothing_moved(Evening { sketch, figure: none, mixes: [1, 1, 1, 1] }.drawn(), 468)
}

fn expect_nothing_moved(yard: Courtyard, slide: Int) {
  (plan, free) = (Plan.at(yard, slide), Plan.at(with_no_rules(yard), slide))
  pieces = plan.seating.stretches.map(it => it.rect) + plan.turned_away.map(it => it.rect)
  expect free.seating.stretches.all(it => is_made_of(it.rect, pieces))
  expect plan.seating.places() + plan.turned_away.sum(it => it.places) == free.seating.places()
  expect plan.cut_off == free.cut_off
  for lane in 0..plan.seating.floor.lanes.size {
    expect plan.ways.dead_ends(plan.seating.floor, lane)
      == free.ways.dead_ends(free.seating.floor, lane)
  }
}

test "a way out to a stretch's own exit has room to walk, and keeps to the aisles" (
  evening: Evening,
) {
  set_time_limit(120s)
  yard = evening.drawn()
  if yard.problem() is not none { return }
  expect_room_to_walk(yard)
  expect_ways_in_aisles(yard)
}

test "the best slide seats as many as were counted once the exits are shared" (evening: Evening) {
  set_time_limit(180s)
  yard = evening.drawn()
  if yard.problem() is not none { return }
  counts = places_by_slide(yard)
  best = Plan.with_counts(yard, counts)
  expect best.refused == 0 and best.seating.places() == totals(counts).max()
}
