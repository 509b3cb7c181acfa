import ./courtyard { Courtyard, Item }
import ./sketches { area, at, barrier, exit_for, hall, pillar }

fn walk(points: [Point]) -> List<Segment> {
  List.filled_by(points.size - 1, i => Segment(points[i], points[i + 1]))
}

// Seven places to the right of the hall's aisle. The imam is at (0, 0), and the exit is 6 m behind.
fn stretch_at(top: Int = 0) -> Stretch {
  Stretch {
    group: :men,
    rect: Rect { left: 600, top: top * 10, right: 4800, bottom: top * 10 + 1200 },
    places: 7,
    way_out: walk([at(60, top + 60), at(0, top + 60), at(0, 600)]),
    exit: 0,
  }
}

fn is_admitted(stretch: Stretch, more: [Item] = []) -> Bool {
  var seating = Seating(Floor.of(hall(more)))
  seating.admit(stretch)
}

test "stretches that keep the rules are admitted, and counted" {
  var seating = Seating(Floor.of(hall()))
  expect seating.admit(stretch_at(0)) and seating.admit(stretch_at(120))
  expect (seating.places(), seating.places_for(:men), seating.places_for(:women)) == (14, 14, 0)
  expect not seating.admit(stretch_at(239))
  expect seating.admit(stretch_at(240))
}

test "a stretch ahead of the imam is refused" {
  for (imam_y, is_allowed) in [(0, true), (1, false)] {
    var seating = Seating(Floor.of(Courtyard { ..hall(), imam: at(500, imam_y) }))
    stretch = Stretch {
      ..stretch_at(-imam_y),
      way_out: walk([at(60, 60), at(0, 60), at(0, 600 - imam_y)]),
    }

    expect seating.admit(stretch) == is_allowed
  }
}

test "a stretch of part places, or with the wrong count, is refused" {
  good = stretch_at()
  expect not is_admitted(Stretch { ..good, places: 8 })
  expect not is_admitted(Stretch { ..good, rect: Rect { ..good.rect, right: 4900 } })
  expect not is_admitted(Stretch { ..good, places: 1, rect: Rect { ..good.rect, right: 1200 } })
}

test "a stretch that's in an aisle by a millimetre, or on a pillar or a wall, is refused" {
  good = stretch_at()
  expect not is_admitted(Stretch {
    ..good,
    rect: Rect { ..good.rect, left: 599, right: 4799 },
    way_out: walk([Point(599, 600), at(0, 60), at(0, 600)]),
  })

  expect not is_admitted(good, [pillar(800, 60)])
  expect not is_admitted(stretch_at(481))
}

test "a stretch on another group's floor is refused" {
  expect not is_admitted(Stretch { ..stretch_at(), group: :women })
  expect not is_admitted(stretch_at(), [area(:women, 900, 0, 1000, 600)])
  expect not is_admitted(stretch_at(), [area(:women, 0, 0, 1000, 600)])
  expect is_admitted(stretch_at(), [area(:women, 0, 0, 400, 600)])
}

test "a stretch may cross a join, but not a bare centimetre or the outer edge of its areas" {
  women = Stretch { ..stretch_at(), group: :women }
  left = area(:women, 500, 0, 700, 120)
  expect is_admitted(women, [left, area(:women, 700, 0, 980, 120)])
  expect not is_admitted(women, [left, area(:women, 701, 0, 980, 120)])
  expect not is_admitted(women, [left, area(:women, 700, 0, 979, 120)])
  expect not is_admitted(women, [left, area(:women, 700, 0, 980, 119)])
}

test "a way out has to start at the stretch, be unbroken and unblocked, and end at an exit" {
  good = stretch_at()
  expect not is_admitted(Stretch { ..good, way_out: [] })
  expect not is_admitted(Stretch { ..good, way_out: good.way_out[1..] })
  expect not is_admitted(Stretch { ..good, way_out: good.way_out[..1] })
  expect not is_admitted(Stretch {
    ..good,
    way_out: [good.way_out[0], Segment(at(0, 90), at(0, 600))],
  })

  expect not is_admitted(Stretch {
    ..good,
    way_out: walk([at(60, 60), at(0, 60), at(-300, 700), at(0, 600)]),
  })

  expect not is_admitted(good, [barrier(400, 300, 600, 300)])
}

test "nobody is placed on a way out, and no way out goes through somebody's place" {
  cutting = Stretch { ..stretch_at(), way_out: walk([at(480, 60), at(480, 130), at(0, 600)]) }
  for (first, second) in [(cutting, stretch_at(240)), (stretch_at(240), cutting)] {
    var seating = Seating(Floor.of(hall()))
    expect seating.admit(first)
    expect not seating.admit(second)
  }
}

test "an exit is filled to the last person, and no further" {
  for (figure, has_room) in [(12, true), (11, false)] {
    var seating = Seating(Floor.of(Courtyard { ..hall(), people_per_metre: some(figure) }))
    expect seating.admit(stretch_at(0))
    expect seating.admit(stretch_at(120)) == has_room
  }
}

test "an exit takes nobody that it isn't ticked for" {
  for group in Group.all {
    var yard = hall()
    yard.items[0] = exit_for([group], 500, 600)
    var seating = Seating(Floor.of(yard))
    expect seating.admit(stretch_at()) == (group == :men)
  }
}
