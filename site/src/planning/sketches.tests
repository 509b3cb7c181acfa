// Short ways for tests to draw a courtyard, in centimetres.
import ../geometry/plane { Point, Segment }
import ./arithmetic { drawn_point }
import ./courtyard { Aisle, Area, Barrier, Courtyard, Door, Group, Item, Pillar, Ticks }

pub fn at(x: Int, y: Int) -> Point { Point(x * 10, y * 10) }

pub fn exit(x: Int, y: Int, width: Int = 120) -> Item {
  :door(Door { at: at(x, y), width: width * 10 })
}

pub fn exit_for(groups: [Group], x: Int, y: Int, width: Int = 120) -> Item {
  ticks = Ticks { men: groups.has(:men), women: groups.has(:women), chairs: groups.has(:chairs) }
  :door(Door { at: at(x, y), width: width * 10, ticks })
}

pub fn pillar(x: Int, y: Int, width: Int = 50) -> Item {
  :pillar(Pillar { at: at(x, y), width: width * 10 })
}

pub fn aisle(x1: Int, y1: Int, x2: Int, y2: Int, width: Int = 120) -> Item {
  :aisle(Aisle { line: Segment(at(x1, y1), at(x2, y2)), width: width * 10 })
}

pub fn barrier(x1: Int, y1: Int, x2: Int, y2: Int, width: Int = 20) -> Item {
  :barrier(Barrier { line: Segment(at(x1, y1), at(x2, y2)), width: width * 10 })
}

pub fn area(group: Group, left: Int, top: Int, right: Int, bottom: Int) -> Item {
  corners: List<Point> = [at(left, top), at(right, top), at(right, bottom), at(left, bottom)]
  :area(Area { group, corners })
}

// A courtyard 10 m wide and 6 m long that faces the top of the plan, with only these things in it.
pub fn bare_hall(items: [Item]) -> Courtyard {
  Courtyard { ..courtyard.rectangle(10_000, 6000), items }
}

// The same, all for men, with an exit at the back and an aisle down the middle. That leaves five
// rows, with 4.4 m on each side of the aisle.
pub fn hall(more: [Item] = []) -> Courtyard {
  bare_hall([exit(500, 600), aisle(500, 600, 500, 0), area(:men, 0, 0, 1000, 600)] + more)
}

pub fn square_pillar(x: Int, y: Int, width: Int) -> Item {
  :pillar(Pillar { at: at(x, y), width: width * 10, is_round: false })
}

// Like the hall, but 12 m by 8 m, and slid by hand.
pub fn small_court(slide: Int, more: [Item]) -> Courtyard {
  items: List<Item> = [exit(600, 800), aisle(600, 800, 600, 0), area(:men, 0, 0, 1200, 800)]
  Courtyard { ..courtyard.rectangle(12_000, 8000), items: items + more, slide: slide * 10 }
}

// A pillar stands in front of each corner.
pub fn four_pillars() -> Courtyard {
  spots = [(200, 120), (1000, 120), (200, 600), (1000, 600)]
  small_court(0, spots.map(((x, y)) => square_pillar(x, y, 60)))
}

// It's 36 m by 24 m, with a pillar every 3 m all round, and an aisle between those and the walls.
pub fn colonnade() -> Courtyard {
  var items: List<Item> = [
    area(:men, 0, 0, 3600, 2400), exit(1800, 2400, 240), aisle(130, 130, 3470, 130),
    aisle(3470, 130, 3470, 2270), aisle(3470, 2270, 130, 2270), aisle(130, 2270, 130, 130),
    aisle(1650, 2270, 1650, 130),
  ]

  for x in 300..=3300 by 300 {
    for y in 300..=2100 by 300 {
      if x is 300 | 3300 or y is 300 | 2100 { items.push(square_pillar(x, y, 50)) }
    }
  }

  Courtyard { ..courtyard.rectangle(36_000, 24_000), items, imam: at(2200, -1200), qibla: 251 }
}

// The men's area is in the middle of a court of 20 m, behind barriers that have one narrow opening.
pub fn enclosure() -> Courtyard {
  items: List<Item> = [
    exit(1000, 2000), aisle(1000, 2000, 1000, 700), area(:men, 700, 700, 1300, 940),
    barrier(600, 600, 1400, 600), barrier(1400, 600, 1400, 1400), barrier(1400, 1400, 1100, 1400),
    barrier(900, 1400, 600, 1400), barrier(600, 1400, 600, 600),
  ]

  Courtyard { ..courtyard.rectangle(20_000, 20_000), items, imam: at(1000, 700), slide: 0 }
}

// The hall, with an aisle of this width.
pub fn wide_hall(width: Int, more: [Item]) -> Courtyard {
  bare_hall([exit(500, 600), aisle(500, 600, 500, 0, width), area(:men, 0, 0, 1000, 600)] + more)
}

// Like the hall, but of any length, and with the imam 2 m from the left wall.
pub fn hall_of_length(length: Int) -> Courtyard {
  items: List<Item> = [
    exit(500, length),
    aisle(500, length, 500, 0),
    area(:men, 0, 0, 1000, length),
  ]
  Courtyard { ..courtyard.rectangle(10_000, 10 * length), items, imam: at(200, 0) }
}

// It's 7.2 m long, which gives twelve carpets of 7. Its exit is for these groups.
pub fn six_row_hall(
  figure: courtyard.PeoplePerMetre?,
  more: [Item] = [],
  groups: [Group] = Group.all,
) -> Courtyard {
  var yard = Courtyard { ..hall_of_length(720), people_per_metre: figure }
  yard.items[0] = exit_for(groups, 500, 720)
  yard.items.extend(more)
  yard
}

// These go in the six-row hall.
pub fn back_rows_for_women() -> Item { area(:women, 0, 480, 1000, 720) }

pub fn front_door(groups: [Group] = Group.all) -> Item { exit_for(groups, 500, 0, 80) }

// The six-row hall with no limit, and its rows slid 0 cm by hand.
pub fn hand_slid_hall(more: [Item] = [], aisle_width: Int = 120) -> Courtyard {
  var yard = Courtyard { ..six_row_hall(none, more), slide: 0 }
  yard.items[1] = aisle(500, 720, 500, 0, aisle_width)
  yard
}

// Its aisle's edges are at 4.33 m and 5.67 m, so no carpet is laid on a 10 cm mark.
pub fn off_mark_hall(more: [Item] = []) -> Courtyard { hand_slid_hall(more, aisle_width: 134) }

pub fn on_marks(yard: Courtyard) -> Courtyard { Courtyard { ..yard, starts_on_marks: true } }

// The imam stands this far toward the qibla from the court's middle, so that the rows can fill it.
pub fn with_imam_ahead_of(yard: Courtyard, middle: Point, distance: Int) -> Courtyard {
  Courtyard { ..yard, imam: drawn_point(Courtyard { ..yard, imam: middle }, at(0, -distance)) }
}

// It's 10 m by 36 m, all for men, and has only these things in it.
pub fn long_court(figure: courtyard.PeoplePerMetre?, items: [Item]) -> Courtyard {
  Courtyard {
    ..courtyard.rectangle(10_000, 36_000),
    items: items + [area(:men, 0, 0, 1000, 3600)],
    imam: at(200, 0),
    people_per_metre: figure,
  }
}

// These go in the long court. 97 cm of the aisle's end opens onto the second door's landing.
pub fn aisle_short_of_a_door() -> List<Item> {
  [exit(500, 3600), exit(500, 0), aisle(500, 3600, 500, 140)]
}
