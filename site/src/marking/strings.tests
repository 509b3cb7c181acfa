import ../planning/courtyard { Courtyard }
import ../planning/crooked_courts { Sketch }
import ../planning/plan { Plan }
import ../planning/sketches { aisle, area, at, exit, hall, pillar }

test "a row's marks are measured from each wall's first corner" {
  strings = strings_for(Plan.at(hall(), 0).seating)
  expect strings.map(
    it => (it.row, it.left.wall, it.left.along, it.right.wall, it.right.along)
  )[..2] == [(1, 3, 6000, 1, 0), (2, 3, 4800, 1, 1200)]
  expect strings[1].carpets.map(it => (it.name, it.start, it.end()))
    == [("2a", 200, 4400), ("2b", 5600, 9800)]
}

test "a row that's split by a bend in the walls has a string on each side" {
  yard = Courtyard {
    corners: [
      at(0, 0), at(400, 0), at(400, 300), at(600, 300), at(600, 0), at(1000, 0), at(1000, 600),
      at(0, 600),
    ],
    imam: at(500, 0),
    items: [
      exit(200, 600), exit(800, 600), aisle(200, 600, 200, 0), aisle(800, 600, 800, 0),
      area(:men, 0, 0, 1000, 600),
    ],
  }

  strings = strings_for(Plan.at(yard, 0).seating)
  expect strings[..3].map(
    it => (it.row, it.length(), it.carpets.map(carpet => carpet.name).join(" "))
  ) == [(1, 4000, "1a 1b"), (1, 4000, "1c 1d"), (2, 4000, "2a 2b")]
}

test "a string that a pillar stands on is obstructed" {
  seating = Plan.at(hall([pillar(900, 240)]), 0).seating
  expect strings_for(seating).map(it => it.is_obstructed(seating.floor))
    == [false, false, true, false, false]
}

test "following the measurements puts every carpet where the plan has it" (sketch: Sketch) {
  set_time_limit(120s)
  yard = sketch.drawn()
  if yard.problem() is not none { return }
  seating = Plan.at(yard, 0).seating
  strings = strings_for(seating)
  expect strings.sum(it => it.carpets.size) == seating.stretches.size
  for string in strings {
    pulled = Segment(chalk(yard, string.left), chalk(yard, string.right))
    expect pulled.length().is_near(F64(string.length()), 5.0)
    for carpet in string.carpets {
      rect = carpet.stretch.rect
      planned = yard.frame().row_line(rect.left, rect.right, rect.top)
      expect pulled.at(F64(carpet.start) / pulled.length()).distance_to(planned.from) < 5.0
      expect pulled.at(F64(carpet.end()) / pulled.length()).distance_to(planned.to) < 5.0
    }
  }
}

fn chalk(yard: Courtyard, mark: WallMark) -> Point {
  wall = yard.walls()[mark.wall]
  wall.at(F64(mark.along) / wall.length())
}
