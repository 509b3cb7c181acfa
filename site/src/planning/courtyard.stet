// What the organizer draws and enters. This is all that's saved: the rows are worked out from it.
import json { Json }
import ../geometry/frame { Frame }
import ../geometry/plane { Point, Rect, Segment }
import ../geometry/shapes { Convex, Outline }

// Nothing can be drawn further than this from the middle of the sheet.
pub const extent = 200_000

const max_items = 400
const max_corners = 60

// A compass bearing, in tenths of a degree.
pub type Bearing = Int where 0 <= it < 3600

pub fn bearing(degrees: F64) -> Bearing {
  (degrees * 10.0).round().to_int_clamped().floor_mod(3600)
}

// The page's fields take their bounds from here too. Lengths are in millimetres.
pub const min_place_width = 450
pub const max_place_width = 1200
pub type PlaceWidth = Int where min_place_width <= it <= max_place_width

pub const min_row_depth = 900
pub const max_row_depth = 2000
pub type RowDepth = Int where min_row_depth <= it <= max_row_depth

pub const min_passage_width = 800
pub const max_passage_width = 10_000
pub type PassageWidth = Int where min_passage_width <= it <= max_passage_width

pub const min_thickness = 100
pub const max_thickness = 20_000
pub type Thickness = Int where min_thickness <= it <= max_thickness

pub const max_fewest_places = 10
pub type FewestPlaces = Int where 1 <= it <= max_fewest_places

pub const min_people_per_metre = 10
pub const max_people_per_metre = 500
pub type PeoplePerMetre = Int where min_people_per_metre <= it <= max_people_per_metre

// No wall, aisle or barrier is shorter than this.
pub const min_length = 100

// Where areas overlap, the floor goes to the group that's first in this table.
pub table Group | label: Str | area_label: Str {
  chairs        | "Chairs"   | "Area for chairs"
  women         | "Women"    | "Women's area"
  men           | "Men"      | "Men's area"
}

// Who leaves by an exit.
pub data Ticks { men: Bool = true, women: Bool = true, chairs: Bool = true }
  where men or women or chairs

pub fn Ticks.has(self, group: Group) -> Bool {
  claim result
    == (group == :men and @men or group == :women and @women or group == :chairs and @chairs)

  match group {
    :chairs => @chairs
    :women => @women
    :men => @men
  }
}

pub fn Ticks.is_for_all(self) -> Bool { @men and @women and @chairs }

// This is none for the last tick, which has to stay.
pub fn Ticks.toggled(self, group: Group) -> Ticks? {
  claim (result is none) == every other: Group { @has(other) == (other == group) }
  claim if result is some(next) {
    every other: Group { (next.has(other) != @has(other)) == (other == group) }
  }

  men = @men != (group == :men)
  women = @women != (group == :women)
  chairs = @chairs != (group == :chairs)
  if men or women or chairs { Ticks { men, women, chairs } } else { none }
}

// A door is in whichever wall is nearest to `at`. One that isn't an exit is still kept clear.
pub data Door {
  at: Point,
  width: PassageWidth = 1600,
  is_exit: Bool = true,
  ticks: Ticks = Ticks {},
}

pub data Pillar { at: Point, width: Thickness = 500, is_round: Bool = true }
pub data Barrier { line: Segment, width: Thickness = 200 }
pub data Aisle { line: Segment, width: PassageWidth = 1200 }
pub data Area { group: Group, corners: List<Point> }

pub type Item = door(Door) | pillar(Pillar) | barrier(Barrier) | aisle(Aisle) | area(Area)

pub data Sizes {
  place_width: PlaceWidth = 600,
  chair_width: PlaceWidth = 750,
  row_depth: RowDepth = 1200,
  fewest_places: FewestPlaces = 2,
}

pub fn Sizes.width_for(self, group: Group) -> PlaceWidth {
  if group == :chairs { @chair_width } else { @place_width }
}

pub data Courtyard is Json {
  name: Text = "",
  corners: List<Point>,
  items: List<Item> = [],
  imam: Point,
  // The prayer direction, clockwise from north.
  qibla: Bearing = 0,
  // The bearing that the top of the plan faces.
  plan_top: Bearing = 0,
  sizes: Sizes = Sizes {},
  // How far the rows are slid back from the imam's line, if that's been chosen by hand.
  slide: Int? = none,
  // The most people for each metre of an exit's width, if there's a limit.
  people_per_metre: PeoplePerMetre? = none,
  // Whether each carpet is moved along its row, to start on a 10 cm mark of the tape.
  starts_on_marks: Bool = false,
}

// All that the number of places at each slide depends on.
pub fn Courtyard.ground(self) -> Courtyard {
  Courtyard { ..self, name: "", slide: none, starts_on_marks: false }
}

// The prayer direction in degrees, clockwise from the top of the plan.
pub fn Courtyard.facing(self) -> F64 { F64(@frame().facing) / 10.0 }

pub fn Courtyard.frame(self) -> Frame {
  // Turning clockwise from the top of the plan by the frame's angle comes to the entered qibla.
  claim result.origin == @imam and (@plan_top + result.facing) % 3600 == @qibla

  Frame(@imam, (@qibla - @plan_top).floor_mod(3600))
}

pub fn Courtyard.walls(self) -> List<Segment> { Outline(@corners).edges }

// This takes in the walls, and the imam with his mat.
pub fn Courtyard.bounds(self) -> Rect {
  Rect.around(@corners + [@imam, @frame().to_plan(Point(0, -1250))])
}

pub fn Courtyard.wall_nearest(self, point: Point) -> Size {
  walls = @walls()
  var nearest = 0
  for i, wall in walls {
    if wall.distance_to(point) < walls[nearest].distance_to(point) { nearest = i }
  }

  nearest
}

// A door's gap in a wall. `start` is its distance from that wall's first corner.
pub data Doorway { wall: Size, start: Int, width: Int, line: Segment }

// How far its middle is along the wall.
pub fn Doorway.middle(self) -> F64 { F64(@start + @width / 2) }

// A door is moved along to fit its wall, and narrowed if the wall is too short for it.
pub fn Courtyard.doorway(self, door: Door) -> Doorway {
  index = @wall_nearest(door.at)
  wall = @walls()[index]
  length = millimetres(wall.length())
  width = min(door.width, length)
  middle = millimetres(wall.share_nearest(door.at) * wall.length())
  start = (middle - width / 2).clamp(0, length - width)
  Doorway { wall: index, start, width, line: part_of(wall, start, start + width) }
}

// How many people a door takes, if there's a limit.
pub fn Courtyard.capacity(self, door: Door) -> Size? {
  claim @is_capacity_of(door, result)

  figure = try @people_per_metre
  (figure * @doorway(door).width).floor_div(1000)
}

// It's the figure times the width of the door's gap in metres, rounded down.
pub spec fn Courtyard.is_capacity_of(self, door: Door, capacity: Size?) -> Bool {
  figure = @people_per_metre else return capacity is none
  capacity is some(most) and most * 1000 <= figure * @doorway(door).width < (most + 1) * 1000
}

pub fn part_of(wall: Segment, from: Int, to: Int) -> Segment {
  Segment(wall.at(F64(from) / wall.length()), wall.at(F64(to) / wall.length()))
}

pub fn millimetres(length: F64) -> Int { length.round().to_int() else panic("a length is finite") }

// The points that place an item on the plan.
pub fn Item.points(self) -> List<Point> {
  match self {
    :door(door) => [door.at]
    :pillar(pillar) => [pillar.at]
    :barrier(barrier) => [barrier.line.from, barrier.line.to]
    :aisle(aisle) => [aisle.line.from, aisle.line.to]
    :area(area) => area.corners
  }
}

// A square pillar lines up with the plan's edges, and this is the line across its middle.
pub fn Pillar.line(self) -> Segment {
  Segment(Point(@at.x - @width / 2, @at.y), Point(@at.x + @width / 2, @at.y))
}

pub fn Pillar.shape(self, frame: Frame) -> Convex {
  if @is_round { return Convex.rounded(frame.turn(Segment(@at, @at)), @width) }
  Convex.strip(frame.turn(@line()), @width)
}

// The polygon that fits a round pillar to within a few millimetres, however large it is.
pub fn Pillar.snug_circle(self, frame: Frame) -> Convex? {
  if @is_round { Convex.snugly_rounded(frame.turn(Segment(@at, @at)), @width) } else { none }
}

pub table Problem | message: Str {
  too_large       | "Keep the drawing within 200 m of where it started."
  too_many        | "A plan can hold 400 things, and a shape can have 60 corners."
  walls_cross     | "The walls have to go round the courtyard without crossing or touching."
  area_crosses    | "An area's edges can't cross or touch each other."
  too_short       | "That's too short. Make it at least 10 cm long."
}

// Says why rows can't be planned for this drawing, if they can't.
pub fn Courtyard.problem(self) -> Problem? {
  points = @corners + [@imam] + @items.flat_map(item => item.points())
  if points.any(point => max(point.x.abs(), point.y.abs()) > extent) { return :too_large }
  if @items.size > max_items or @corners.size > max_corners { return :too_many }
  if not Outline(@corners).is_simple() { return :walls_cross }
  if @walls().any(is_too_short) { return :too_short }
  @items.filter_map(item => item.problem()).first()
}

fn Item.problem(self) -> Problem? {
  match self {
    :area(area) if area.corners.size > max_corners => :too_many
    :area(area) if not Outline(area.corners).is_simple() => :area_crosses
    :barrier(barrier) if is_too_short(barrier.line) => :too_short
    :aisle(aisle) if is_too_short(aisle.line) => :too_short
    else => none
  }
}

fn is_too_short(line: Segment) -> Bool { line.length() < F64(min_length) }

// Reads a saved plan. It's none for anything that the page wouldn't have let someone draw.
pub fn read(text: Str) -> Courtyard? {
  claim if result is some(courtyard) { courtyard.problem() is none }
  claim if json.try_decode<Courtyard>(text) is some(saved) and saved.problem() is none {
    result == saved
  }

  courtyard = try json.try_decode<Courtyard>(text)
  if courtyard.problem() is none { courtyard } else { none }
}

// Four walls, with the imam at the middle of the top one.
pub fn rectangle(width: Int, length: Int) -> Courtyard {
  Courtyard {
    corners: Rect { left: 0, top: 0, right: width, bottom: length }.corners(),
    imam: Point(width / 2, 0),
  }
}
