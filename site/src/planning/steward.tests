// Checks that nobody is sent much further than the walker has to go to the nearest exit, in long
// courts whose aisles and landings may only just open onto each other.
import ../geometry/plane { Point }
import ./courtyard { Courtyard, Item, Sizes }
import ./pacing { lines_in, reachable, walk_from }
import ./plan { Plan }
import ./sketches { aisle, area, at, barrier, exit, pillar, with_imam_ahead_of }
import ./walker { expect_every_way_wide }

// These are centimetres.
type Across = Int where 0 <= it <= 150
type Down = Int where 250 <= it <= 1550
type Width = Int where 90 <= it <= 160

type Addition =
  | side_door(Down)
  | aisle_alongside(Across, Down, Down)
  | way_round(Down, Down)
  | barrier_across(Down)
  | barrier_along(Across, Down, Down)
  | pillar(Across, Down)

data Court {
  middle: Across,
  width: Width,
  short_by: Across,
  front_door: Across,
  additions: [Addition; 3],
  qibla: courtyard.Bearing?,
  row_depth: courtyard.RowDepth,
  slide: Across,
}

// It's 8 m by 18 m. An aisle runs from a door at the back, near the left wall, and stops short of
// a door at the front.
fn Court.drawn(self) -> Courtyard {
  x = 100 + @middle / 5 * 5
  var items: List<Item> = [
    exit(x, 1800),
    exit(x + @front_door / 5 * 5, 0),
    aisle(x, 1800, x, 60 + @short_by, @width),
    area(:men, 0, 0, 800, 1800),
  ]

  for addition in @additions {
    items.append(match addition {
      :side_door(y) => [exit(0, y / 150 * 150 + 50)]
      :aisle_alongside(gap, from, to) => [aisle(x + 50 + gap, from, x + 50 + gap, to)]
      :way_round(from, to) => [
        aisle(x, from, 700, from),
        aisle(700, from, 700, to),
        aisle(700, to, x, to),
      ]
      :barrier_across(y) => [barrier(x - @width / 2, y, x + @width / 2, y, 10)]
      :barrier_along(gap, from, to) => [barrier(x + gap, from, x + gap, to, 10)]
      :pillar(gap, y) => [pillar(x + gap - 50, y)]
    })
  }

  items.retain(item => sketches.bare_hall([item]).problem() is none)
  yard = Courtyard {
    ..courtyard.rectangle(8000, 18_000),
    items,
    qibla: @qibla else 0,
    sizes: Sizes { row_depth: @row_depth },
    slide: @slide * 10,
  }

  with_imam_ahead_of(yard, at(400, 900), 1200)
}

// A way out keeps to the middle of its aisles, where the walker hugs the corners.
const for_keeping_to_the_middle = 3000.0

fn expect_nearest_exits(yard: Courtyard) {
  plan = Plan.at(yard, yard.slide else 0)
  expect plan.refused == 0
  doors = plan.seating.floor.exits.filter(it => plan.ways.is_open(it)).map(exit => {
    :door(door) = yard.items[exit.item] else panic("an exit is a door")
    door.at
  })

  reached = reachable(yard, doors)
  taken = plan.seating.stretches.map(it => it.rect) + plan.cut_off.map(it => it.rect)
  for stretch in plan.seating.stretches {
    length = stretch.way_out.sum(leg => leg.length())
    for (end, way) in [(stretch.rect.left, -1), (stretch.rect.right, 1)] {
      for y in lines_in(stretch.rect) {
        if walk_from(yard, Point(end, y), way, taken, reached, _ => true) is some(walk) {
          expect length <= F64(walk) + for_keeping_to_the_middle
        }
      }
    }
  }
}

// No exit fills at 500 people per metre.
test "every passage of 85 cm counts toward a stretch's nearest exit, with a limit or without" (
  court: Court,
  has_limit: Bool,
) {
  set_time_limit(180s)
  yard = Courtyard { ..court.drawn(), people_per_metre: if has_limit { 500 } else { none } }
  expect_nearest_exits(yard)
  expect_every_way_wide(yard)
}
