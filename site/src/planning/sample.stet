// The courtyard that a first visit shows. It's made up, but its prayer direction is Jakarta's.
import ../geometry/plane { Point, Segment }
import ./courtyard { Aisle, Area, Barrier, Courtyard, Door, Group, Item, Pillar }

pub fn ministry() -> Courtyard {
  Courtyard {
    name: "Ministry courtyard",
    corners: points([(0, 0), (2500, 0), (2900, 1200), (2900, 2100), (500, 2100), (0, 1500)]),
    imam: at(2095, 100),
    qibla: 2951,
    plan_top: 2700,
    items: [
      area(:men, [(0, 0), (2500, 0), (2900, 1200), (2900, 2100), (2800, 2100), (0, 790)]),
      area(:women, [(0, 790), (2800, 2100), (500, 2100), (0, 1500)]),
      area(:chairs, [(2590, 750), (2780, 840), (2900, 1200), (2900, 1670), (2295, 1385)]),
      :door(Door { at: at(1130, 2100), width: 2000 }),
      :door(Door { at: at(900, 0) }),
      :door(Door { at: at(2900, 1700) }),
      :door(Door { at: at(200, 1740), width: 1400 }),
      aisle(at(1160, 2030), at(1900, 450), 1400),
      aisle(at(900, 70), at(250, 1460), 1200),
      aisle(at(250, 1460), at(255, 1695), 1200),
      aisle(at(2830, 1700), at(2270, 1437), 1200),
      aisle(at(2610, 710), at(2000, 2010), 1200),
      aisle(at(2610, 710), at(2535, 340), 1200),
      :pillar(Pillar { at: at(1180, 960), width: 2600 }),
      column(700, 1600),
      column(1700, 1750),
      column(1300, 300),
      :barrier(Barrier { line: Segment(at(50, 150), at(50, 650)), width: 1000 }),
    ],
  }
}

// These take centimetres.
fn at(x: Int, y: Int) -> Point { Point(x * 10, y * 10) }

fn points(pairs: [(Int, Int)]) -> List<Point> { pairs.map(((x, y)) => at(x, y)) }

fn column(x: Int, y: Int) -> Item {
  :pillar(Pillar { at: at(x, y), width: 600, is_round: false })
}

fn area(group: Group, corners: [(Int, Int)]) -> Item {
  :area(Area { group, corners: points(corners) })
}

fn aisle(from: Point, to: Point, width: courtyard.PassageWidth) -> Item {
  :aisle(Aisle { line: Segment(from, to), width })
}
