// Makes up crooked courtyards, for the tests that take a Sketch or an Evening.
import ../geometry/plane { Point, Rect, Segment }
import ./courtyard { Area, Courtyard, Door, Group, Item, Sizes, Ticks }
import ./sketches { aisle, area, at, barrier, exit, pillar, square_pillar }

pub type Across = Int where 0 <= it <= 1600
pub type Shift = Int where -300 <= it <= 300
type Width = Int where 80 <= it <= 200
type Few = Int where 1 <= it <= 3

pub type Addition =
  | aisle(Across, Across, Across, Across, Width)
  | barrier(Across, Across, Across, Across)
  | pillar(Across, Across, Width)
  | square_pillar(Across, Across, Width)
  | exit(Across, Across, Width)
  | locked_door(Across, Across, Width)
  | area(Group, Across, Across)
  | three_cornered_area(Group, Across, Across, Shift)

pub data Sketch {
  shifts: [Shift; 8],
  has_notch: Bool,
  is_anticlockwise: Bool,
  imam: (Shift, Shift),
  qibla: courtyard.Bearing,
  plan_top: courtyard.Bearing,
  sizes: (courtyard.PlaceWidth, courtyard.RowDepth),
  chair_width: courtyard.PlaceWidth = 750,
  fewest_places: Few = 2,
  additions: [Addition; 6],
}

// A crooked courtyard of about 16 m each way, with a cross of aisles that leads to an exit.
pub fn Sketch.drawn(self) -> Courtyard {
  s = @shifts
  var corners: List<Point> = [at(s[0], s[1]), at(1600 + s[2], s[3]), at(1600 + s[4], 1600 + s[5])]
  corners.extend([at(1000, 1600), at(600, 1600), at(s[6], 1600 + s[7])])
  if @has_notch { corners.insert(1, at(1100, 450)) }
  if @is_anticlockwise { corners.reverse() }
  items: List<Item> = [
    exit(800, 1600),
    aisle(800, 1600, 800, 0),
    aisle(0, 800, 1600, 800),
    area(:men, -300, -300, 1900, 1900),
  ]

  // An aisle or a barrier that's too short to draw would spoil the whole sketch.
  additions = @additions
    .map(addition => item_for(addition))
    .filter(item => { sketches.bare_hall([item]).problem() is none })

  Courtyard {
    corners,
    items: items + additions,
    imam: at(800 + 3 * @imam.0, 800 + 3 * @imam.1),
    qibla: @qibla,
    plan_top: @plan_top,
    sizes: Sizes {
      place_width: @sizes.0,
      chair_width: @chair_width,
      row_depth: @sizes.1,
      fewest_places: @fewest_places,
    },
  }
}

fn item_for(addition: Addition) -> Item {
  match addition {
    :aisle(x1, y1, x2, y2, width) => aisle(x1, y1, x2, y2, width)
    :barrier(x1, y1, x2, y2) => barrier(x1, y1, x2, y2)
    :pillar(x, y, width) => pillar(x, y, width)
    :square_pillar(x, y, width) => square_pillar(x, y, width)
    :exit(x, y, width) => exit(x, y, width)
    :locked_door(x, y, width) => :door(Door { at: at(x, y), width: width * 10, is_exit: false })
    :area(group, x, y) => area(group, x - 300, y - 200, x + 300, y + 200)
    :three_cornered_area(group, x, y, lean) => :area(Area {
      group,
      corners: [at(x - 600, y + lean), at(x + 600, y - lean), at(x + lean, y + 900)],
    })
  }
}

// Cuts a four-cornered piece from a point on one side to a point on the side across from it. The
// first half reaches `overlap` tenths past the cut.
pub data Cut { piece: u8, is_turned: Bool, from: Tenths, to: Tenths, overlap: Overlap }

type Tenths = Int where 1 <= it <= 8
type Overlap = Int where 0 <= it <= 1

// These cover the same floor as `whole`, and go round either way.
pub fn pieces_of(whole: Rect, cuts: [Cut]) -> List<Item> {
  var pieces: List<List<Point>> = [whole.corners()]
  for cut in cuts {
    piece = pieces.remove(Int(cut.piece) % pieces.size)
    first = if cut.is_turned { 1 } else { 0 }
    [a, b, c, d] = (piece[first..] + piece[..first]) else panic("a piece has four corners")
    (near, far) = (Segment(a, b), Segment(d, c))
    (from, to, more) = (F64(cut.from) / 10.0, F64(cut.to) / 10.0, F64(cut.overlap) / 10.0)
    pieces.push([a, near.at(from + more), far.at(to + more), d])
    pieces.insert(0, [near.at(from), far.at(to), c, b])
  }

  pieces.map(corners => Item.area(Area { group: :men, corners }))
}

// The sketch with these areas in place of its men's.
pub fn with_mens_areas(sketch: Sketch, areas: [Item]) -> Courtyard {
  drawn = sketch.drawn()
  others = drawn.items.filter(item => not (item is :area(it) and it.group == :men))
  Courtyard { ..drawn, items: areas + others }
}

// A higher figure would leave these courtyards' exits with room for everyone.
type Figure = Int where 10 <= it <= 120
type Mix = Int where 1 <= it <= 10
pub type Slide = Int where 0 <= it < 900

pub data Evening { sketch: Sketch, figure: Figure?, mixes: [Mix; 4] }

// The sketch has every group, and more exits at the ends of its cross of aisles.
pub fn Evening.drawn(self) -> Courtyard {
  drawn = @sketch.drawn()
  more: List<Item> = [
    exit(0, 800, 200), exit(1600, 800, 160), area(:women, -300, 1000, 1900, 1900),
    area(:chairs, 800, 300, 1300, 800),
  ]

  var yard = Courtyard {
    ..drawn,
    items: drawn.items + more,
    people_per_metre: @figure.map(it => it),
  }

  var doors = 0
  for edit item in yard.items {
    if edit item is :door(door) {
      mix = min(@mixes[doors % @mixes.size], 7)
      door.ticks = Ticks { men: mix & 1 > 0, women: mix & 2 > 0, chairs: mix & 4 > 0 }
      doors += 1
    }
  }

  yard
}

pub fn with_no_rules(yard: Courtyard) -> Courtyard {
  items = yard.items.map(item => {
    if item is :door(door) { Item.door(Door { ..door, ticks: Ticks {} }) } else { item }
  })

  Courtyard { ..yard, items, people_per_metre: none }
}
