// Checks ways out against a walker who feels their way over the drawing, as pacing.tests says.
import ../geometry/plane { Point, Segment }
import ./arithmetic { distance, drawn_point, room_beside, spot }
import ./cluttered_halls { Clutter, Thickness, Width, back_door, with_side_door }
import ./courtyard { Courtyard, Item }
import ./pacing { is_in_a_landing, lines_in, reachable, room_among_solids, verge_of, walk_from }
import ./plan { Plan }
import ./sketches { aisle, area, at, barrier, exit, pillar, square_pillar, wide_hall }

fn expect_every_passage_found(yard: Courtyard) {
  plan = Plan.at(yard, yard.slide else 0)
  floor = plan.seating.floor
  expect plan.refused == 0
  if not plan.ways.is_open(floor.exits[0]) { return }
  reached = reachable(yard, [back_door])
  left_out = plan.cut_off + plan.turned_away
  taken = plan.seating.stretches.map(it => it.rect) + left_out.map(it => it.rect)
  for run in left_out {
    for (end, way) in [(run.rect.left, -1), (run.rect.right, 1)] {
      for y in lines_in(run.rect) {
        // Only the middle of a row has to lead past a door's post, so the rest must find an aisle.
        expect walk_from(yard, Point(end, y), way, taken, reached, walker => {
          y == run.rect.middle().y or not is_in_a_landing(yard, walker)
        }) is none
      }
    }
  }

  for index, lane in floor.lanes {
    for part in plan.ways.dead_ends(floor, index) {
      line = Segment(drawn_point(yard, part.from), drawn_point(yard, part.to))
      red = Item.barrier(courtyard.Barrier { line, width: lane.width })
      for point, _ in reached { expect room_beside(red, spot(point)) > 0.0 }
    }
  }
}

// Only the step from a row into an aisle may use floor that isn't aisle, and only in that row.
pub fn expect_every_way_wide(yard: Courtyard) {
  // Aisles with only a hairline between them count as touching.
  verge = verge_of(yard, 9.0)
  for stretch in Plan.at(yard, yard.slide else 0).seating.stretches {
    y = stretch.rect.middle().y
    row = Segment(drawn_point(yard, Point(-20_000, y)), drawn_point(yard, Point(20_000, y)))
    past_the_row = verge.filter(point => {
      distance(spot(point), row.from, row.to) > F64(yard.sizes.row_depth) / 2.0 + 11.0
    })

    for index, leg in stretch.way_out {
      (from, to) = (drawn_point(yard, leg.from), drawn_point(yard, leg.to))
      for point in if index < 2 { past_the_row } else { verge } {
        expect distance(spot(point), from, to) > 372.0 + 9.0
      }

      for share in 0..=50 {
        expect room_among_solids(yard, spot(Segment(from, to).at(F64(share) / 50.0))) > 372.0
      }
    }
  }
}

test "no stretch is left out, and no floor is red, that 85 cm of aisle leads from" (
  clutter: Clutter,
) {
  set_time_limit(120s)
  expect_every_passage_found(clutter.drawn())
}

test "every way out has 75 cm of aisle all along it" (clutter: Clutter) {
  set_time_limit(120s)
  expect_every_way_wide(clutter.drawn())
}

test "the way to a stretch's own exit is found and is wide enough, when another is nearer" (
  clutter: Clutter,
) {
  set_time_limit(180s)
  yard = with_side_door(clutter.drawn())
  expect_every_passage_found(yard)
  expect_every_way_wide(yard)
}

test "floor that can be reached from the side of an aisle isn't red, between two of its stops" {
  solids: List<Item> = [square_pillar(394, 301, 101), square_pillar(508, 393, 99)]
  expect_every_passage_found(wide_hall(366, solids + [aisle(490, 410, 334, 258, 89)]))
}

test "floor in a doorway isn't red, where an aisle runs out through the wall beside it" {
  expect_every_passage_found(wide_hall(80, [aisle(712, 536, 522, 664, 125)]))
}

test "stepping into an aisle behind a pillar doesn't brush the next row" {
  yard = wide_hall(80, [aisle(500, 308, 506, 300, 89), square_pillar(500, 256, 10)])
  expect_every_way_wide(Courtyard { ..yard, imam: at(500, -300), slide: 360 })
}

type Turn = Int where -300 <= it <= 300
type Share = Int where 0 <= it <= 100

test "a row gets past what's on an aisle's edge with 85 cm of its depth and not 74, wherever that is" (
  row_depth: courtyard.RowDepth,
  thickness: Thickness,
  share: Share,
  overhang: Share,
) {
  set_time_limit(120s)
  (gap, is_open) = each((85, true), (74, false))
  depth = row_depth / 10
  front = 200 + (depth - gap) * share / 100

  // One stands on each side of the gap, and a screen shuts off the rest of the row's depth.
  (x, half) = (600 + overhang - 20, thickness / 2)
  solids = each(
    [pillar(x, front - half, 2 * half), pillar(x, front + gap + half, 2 * half)],
    [square_pillar(x, front - half, 2 * half), square_pillar(x, front + gap + half, 2 * half)],
  )

  screens: List<Item> = [
    barrier(x, 100, x, front - half, 10),
    barrier(x, front + gap + half, x, 500, 10),
  ]
  items: List<Item> = [exit(450, 600), aisle(450, 600, 450, 0, 300), area(:men, 760, 0, 1000, 600)]
  yard = Courtyard {
    ..sketches.bare_hall(items + solids + screens),
    imam: at(500, 200),
    sizes: courtyard.Sizes { row_depth: depth * 10 },
  }

  plan = Plan.at(yard, 0)
  expect plan.refused == 0 and plan.seating.stretches.any(it => it.rect.top == 0) == is_open
}

test "a passage beside an obstacle is found at 85 cm and not at 74, however the rows lie" (
  width: Width,
  thickness: Thickness,
  turn: Turn,
) {
  set_time_limit(120s)
  (gap, is_open) = each((85, true), (74, false))
  half = 100 + width / 2
  edge = 500 + half - gap
  solid = each(
    barrier(500 - half, 360, edge, 360),
    pillar(edge - thickness, 320, 2 * thickness),
    square_pillar(edge - thickness, 320, 2 * thickness),
  )

  // This shuts the other side. Rows are only laid at the front.
  screen = barrier(0, 340, edge - 20, 340, 10)
  items: List<Item> = [exit(500, 600), aisle(500, 600, 500, -300, 2 * half), solid, screen]
  yard = Courtyard {
    corners: [at(0, -500), at(1000, -500), at(1000, 600), at(0, 600)],
    items: items + [area(:men, 0, -300, 1000, 100)],
    imam: at(500, -900),
    qibla: turn.floor_mod(3600),
  }

  plan = Plan.at(yard, 0)
  expect plan.refused == 0 and (plan.seating.places() > 0) == is_open
}
