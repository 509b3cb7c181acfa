import ./sketches { area, at, bare_hall, exit, hall }

test "an exit leaves a gap in its wall, and another door doesn't" {
  locked = Door { at: at(0, 300), is_exit: false }
  yard = bare_hall([exit(500, 600), exit(560, 600), :door(locked)])
  expect solid_walls(yard) == [
    Segment(at(0, 0), at(1000, 0)),
    Segment(at(1000, 0), at(1000, 600)),
    Segment(at(1000, 600), at(620, 600)),
    Segment(at(440, 600), at(0, 600)),
    Segment(at(0, 600), at(0, 0)),
  ]
  expect Floor.of(yard).exits.map(it => it.item) == [0, 1]
  expect Floor.of(yard).lanes.size == 3
}

test "a landing points inward, whichever way round the walls were drawn" {
  door = Door { at: at(500, 600) }
  backward = Courtyard { ..hall(), corners: hall().corners.reversed() }
  expect landing(hall(), door) == Segment(at(500, 600), at(500, 530))
  expect landing(backward, door) == Segment(at(500, 600), at(500, 530))
}

test "chairs come before women, and women before men, in whatever order they were drawn" {
  floor = Floor.of(hall([area(:chairs, 0, 0, 90, 90), area(:women, 0, 0, 90, 90)]))
  expect floor.zones.map(zone => zone.group) == [:chairs, :women, :men]
}
