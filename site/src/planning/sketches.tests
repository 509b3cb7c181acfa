// Short ways for tests to draw a courtyard, in centimetres.
import ../geometry/plane { Point, Segment }
import ./courtyard { Aisle, Area, Barrier, Courtyard, Door, Group, Item, Pillar }

pub fn at(x: Int, y: Int) -> Point { Point(x * 10, y * 10) }

pub fn exit(x: Int, y: Int, width: Int = 120) -> Item {
  :door(Door { at: at(x, y), width: width * 10 })
}

pub fn pillar(x: Int, y: Int, width: Int = 50) -> Item {
  :pillar(Pillar { at: at(x, y), width: width * 10 })
}

pub fn aisle(x1: Int, y1: Int, x2: Int, y2: Int, width: Int = 120) -> Item {
  :aisle(Aisle { line: Segment(at(x1, y1), at(x2, y2)), width: width * 10 })
}

pub fn barrier(x1: Int, y1: Int, x2: Int, y2: Int, width: Int = 20) -> Item {
  :barrier(Barrier { line: Segment(at(x1, y1), at(x2, y2)), width: width * 10 })
}

pub fn area(group: Group, left: Int, top: Int, right: Int, bottom: Int) -> Item {
  corners: List<Point> = [at(left, top), at(right, top), at(right, bottom), at(left, bottom)]
  :area(Area { group, corners })
}

// A courtyard 10 m wide and 6 m long that faces the top of the plan, with only these things in it.
pub fn bare_hall(items: [Item]) -> Courtyard {
  Courtyard { ..courtyard.rectangle(10_000, 6000), items }
}

// The same, all for men, with an exit at the back and an aisle down the middle. That leaves five
// rows, with 4.4 m on each side of the aisle.
pub fn hall(more: [Item] = []) -> Courtyard {
  bare_hall([exit(500, 600), aisle(500, 600, 500, 0), area(:men, 0, 0, 1000, 600)] + more)
}
