// The parts of a drawing that can be chosen, and the changes that can be made to them. Each change
// gives a new courtyard, which may have a problem, so the caller has to check it.
import ../geometry/plane { Point, Rect, Segment }
import ../geometry/shapes { Convex, Outline, quarter_turn }
import ../planning/courtyard { Aisle, Area, Barrier, Courtyard, Door, Item, Pillar }
import ../planning/wording

pub type Part = imam | corner(Size) | wall(Size) | item(Size)

pub fn all(yard: Courtyard) -> List<Part> {
  [Part.imam]
    + List.filled_by(yard.items.size, index => Part.item(index))
    + List.filled_by(yard.corners.size, index => Part.wall(index))
    + List.filled_by(yard.corners.size, index => Part.corner(index))
}

pub fn Part.name_in(self, yard: Courtyard) -> Text {
  match self {
    :imam => "Imam"
    :corner(index) => "Corner {wording.letters(index)}"
    :wall(index) => "Wall {wording.letters(index)}–{wording.letters(after(yard, index))}"
    :item(index) => wording.item_name(yard, index)
  }
}

fn after(yard: Courtyard, corner: Size) -> Size { (corner + 1) % yard.corners.size }

// What a press at this point means, if it may miss by `slack`. Small things come before large ones.
pub fn at(yard: Courtyard, point: Point, slack: F64) -> Part? {
  if yard.corners.find_where(corner => corner.distance_to(point) <= slack) is some(index) {
    return :corner(index)
  }

  mat = Segment(yard.imam, yard.frame().to_plan(Point(0, -900)))
  if mat.distance_to(point) <= max(slack, 380.0) { return :imam }
  hits = List
    .filled_by(yard.items.size, index => index)
    .filter(index => is_hit(yard, yard.items[index], point, slack))
  top = hits.reversed().min_by(index => layer(yard.items[index]))
  wall = yard.wall_nearest(point)
  is_on_wall = yard.walls()[wall].distance_to(point) <= slack
  if top is some(index) and (layer(yard.items[index]) < wall_layer or not is_on_wall) {
    return :item(index)
  }

  if is_on_wall { :wall(wall) } else { none }
}

const wall_layer = 3

fn layer(item: Item) -> Int {
  match item {
    :door(_) => 0
    :pillar(_) => 1
    :barrier(_) => 2
    :aisle(_) => wall_layer + 1
    :area(area) => wall_layer + 2 + Int(area.group)
  }
}

fn is_hit(yard: Courtyard, item: Item, point: Point, slack: F64) -> Bool {
  match item {
    :door(door) => yard.doorway(door).line.distance_to(point) <= slack
    :pillar(pillar) if pillar.is_round =>
      pillar.at.distance_to(point) <= max(slack, F64(pillar.width) / 2.0)
    :pillar(pillar) => is_on_strip(pillar.line(), pillar.width, point, slack)
    :barrier(barrier) => is_on_strip(barrier.line, barrier.width, point, slack)
    :aisle(aisle) => aisle.line.distance_to(point) <= F64(aisle.width) / 2.0
    :area(area) => Outline(area.corners).encloses(point)
  }
}

fn is_on_strip(line: Segment, width: Int, point: Point, slack: F64) -> Bool {
  line.distance_to(point) <= slack or Convex.strip(line, width).covers(point)
}

pub fn Part.points_in(self, yard: Courtyard) -> List<Point> {
  match self {
    :imam => [yard.imam]
    :corner(index) => [yard.corners[index]]
    :wall(index) => [yard.corners[index], yard.corners[after(yard, index)]]
    :item(index) => yard.items[index].points()
  }
}

// Puts the part's points somewhere else. Only an area may be given more or fewer than it has.
pub fn placed(yard: Courtyard, part: Part, points: [Point]) -> Courtyard {
  var next = yard
  match part {
    :imam => next.imam = points[0]
    :corner(index) => next.corners[index] = points[0]
    :wall(index) => {
      next.corners[index] = points[0]
      next.corners[after(yard, index)] = points[1]
    }
    :item(index) => next.items[index] = item_at(yard.items[index], points)
  }

  if next.corners == yard.corners { next } else { with_walls_moved(yard, next.corners) }
}

fn item_at(item: Item, points: [Point]) -> Item {
  match item {
    :door(door) => :door(Door { ..door, at: points[0] })
    :pillar(pillar) => :pillar(Pillar { ..pillar, at: points[0] })
    :barrier(barrier) => :barrier(Barrier { ..barrier, line: Segment(points[0], points[1]) })
    :aisle(aisle) => :aisle(Aisle { ..aisle, line: Segment(points[0], points[1]) })
    :area(area) => :area(Area { ..area, corners: points })
  }
}

// Each door stays in its wall, as far as it was from the end that hasn't moved.
fn with_walls_moved(yard: Courtyard, corners: [Point]) -> Courtyard {
  (old_walls, new_walls) = (yard.walls(), Outline(corners).edges)
  with_corners(yard, corners, (wall, middle) => {
    (was, now) = (old_walls[wall], new_walls[wall])
    if was.to == now.to { return (now, now.length() - middle.distance_to(was.to)) }
    (now, middle.distance_to(was.from))
  })
}

// A door whose wall has gone goes to the nearest of the new ones.
pub fn with_walls_replaced(yard: Courtyard, corners: [Point]) -> Courtyard {
  old_walls = yard.walls()
  new_walls = Outline(corners).edges.filter(wall => not old_walls.has(wall))
  with_corners(yard, corners, (_, middle) => {
    nearest = new_walls.min_by(wall => courtyard.millimetres(wall.distance_to(middle)))
      else panic("a wall that has gone was replaced")
    (nearest, nearest.share_nearest(middle) * nearest.length())
  })
}

// A door is in whichever wall is nearest, so one that was left behind could turn up in any of them.
// If a door's wall has changed, `carry` is given that wall and the door's middle, and says which
// wall it goes in and how far along.
fn with_corners(
  yard: Courtyard,
  corners: [Point],
  carry: fn(Size, Point) -> (Segment, F64),
) -> Courtyard {
  bare = Courtyard { ..yard, corners, items: [] }
  (old_walls, new_walls) = (yard.walls(), bare.walls())
  items = yard.items.map(item => {
    :door(door) = item else return item
    doorway = yard.doorway(door)
    was = old_walls[doorway.wall]
    if new_walls[bare.wall_nearest(door.at)] == was { return item }
    (wall, along) = if new_walls.has(was) {
      (was, doorway.middle())
    } else {
      carry(doorway.wall, doorway.line.at(0.5))
    }

    Item.door(Door { ..door, at: door_point(bare, wall, along, door.width) })
  })

  Courtyard { ..bare, items }
}

// The middle of a door that's about this far along a wall, and wholly in it.
pub fn door_point(yard: Courtyard, wall: Segment, along: F64, width: Int) -> Point {
  half = min(F64(width), wall.length()) / 2.0
  middle = wall.from.toward(wall.angle(), along.clamp(half, wall.length() - half))

  // Rounding can leave it nearer to another wall that's only a hair away.
  choices = [0.0, 2.0, -2.0].map(aside => middle.toward(wall.angle() + quarter_turn, aside))
  choices.first_where(point => yard.walls()[yard.wall_nearest(point)] == wall) else middle
}

pub fn with_point(yard: Courtyard, part: Part, index: Size, point: Point) -> Courtyard {
  var points = part.points_in(yard)
  points[index] = point
  placed(yard, part, points)
}

pub fn shifted(yard: Courtyard, part: Part, dx: Int, dy: Int) -> Courtyard {
  if part is :item(index) and yard.items[index] is :door(door) {
    return placed(yard, part, [slid(yard, door, dx, dy)])
  }

  placed(yard, part, part.points_in(yard).map(point => Point(point.x + dx, point.y + dy)))
}

// A door moves by as much of a shift as runs along its wall.
fn slid(yard: Courtyard, door: Door, dx: Int, dy: Int) -> Point {
  doorway = yard.doorway(door)
  wall = yard.walls()[doorway.wall]
  step = F64(dx) * wall.angle().cos() + F64(dy) * wall.angle().sin()
  door_point(yard, wall, doorway.middle() + step, door.width)
}

// Adds a corner to a wall or an area, after the one at `index` of the part's points.
pub fn with_new_corner(yard: Courtyard, part: Part, index: Size, point: Point) -> Courtyard {
  if part is :wall(wall) {
    return with_walls_replaced(yard, yard.corners[..wall + 1] + [point] + yard.corners[wall + 1..])
  }

  var points = part.points_in(yard)
  points.insert(index + 1, point)
  placed(yard, part, points)
}

// Moves the corner at the wall's end, so that the wall keeps its direction.
pub fn with_wall_length(yard: Courtyard, index: Size, length: Int) -> Courtyard {
  wall = yard.walls()[index]
  with_point(yard, :wall(index), 1, wall.at(F64(length) / wall.length()))
}

// It's none for a part that a courtyard can't do without.
pub fn without(yard: Courtyard, part: Part) -> Courtyard? {
  match part {
    :item(index) => Courtyard { ..yard, items: yard.items[..index] + yard.items[index + 1..] }
    :corner(index) if yard.corners.size > 3 =>
      with_walls_replaced(yard, yard.corners[..index] + yard.corners[index + 1..])
    else => none
  }
}

// Puts the imam at the corner or the wall that's nearest to Mecca, with room in front for his mat.
pub fn with_imam_in_front(yard: Courtyard) -> Courtyard {
  corners = yard.corners.map(corner => yard.frame().from_plan(corner))
  front = Rect.around(corners).top
  foremost = Rect.around(corners.filter(corner => corner.y < front + 1000))
  Courtyard { ..yard, imam: yard.frame().to_plan(Point(foremost.middle().x, front + 1500)) }
}
