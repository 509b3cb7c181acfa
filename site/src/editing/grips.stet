// What a drag takes hold of, and what it does to the drawing.
import ../geometry/plane { Point }
import ../geometry/shapes { Outline }
import ../planning/courtyard { Courtyard }
import ./parts { Part }
import ./snapping { Purpose, on_grid }

// `new_corner` is the middle of the edge that follows the point at `index`.
pub type Hold = whole | point(index: Size) | new_corner(index: Size)

pub data Grip { part: Part, hold: Hold, at: Point }

// The handles that a part shows while it's selected.
pub fn handles(yard: Courtyard, part: Part) -> List<Grip> {
  points = part.points_in(yard)
  if points.size == 1 and part is not :corner(_) { return [] }
  edges = match part {
    :wall(index) => List.filled(1, yard.walls()[index])
    else => if is_area(yard, part) { Outline(points).edges } else { [] }
  }

  List.filled_by(points.size, i => Grip { part, hold: :point(i), at: points[i] })
    + List.filled_by(edges.size, i => Grip { part, hold: :new_corner(i), at: edges[i].at(0.5) })
}

fn is_area(yard: Courtyard, part: Part) -> Bool {
  part is :item(index) and yard.items[index] is :area(_)
}

// Areas cover most of the floor, so one can't be dragged until it's been selected.
pub fn at(yard: Courtyard, selected: Part?, point: Point, slack: F64) -> Grip? {
  if selected is some(part) {
    handle = handles(yard, part).first_where(handle => handle.at.distance_to(point) <= slack)
    if handle is not none { return handle }
  }

  part = try parts.at(yard, point, slack)
  if is_area(yard, part) and selected != part { return none }
  Grip { part, hold: if part is :corner(_) { :point(0) } else { :whole }, at: point }
}

pub fn Grip.dragged(self, yard: Courtyard, to: Point, slack: F64) -> Courtyard {
  snapped = snapping.snap(yard, purpose(yard, @part), to, @anchor(yard), slack)
  match @hold {
    :point(index) => parts.with_point(yard, @part, index, snapped)
    :new_corner(index) => parts.with_new_corner(yard, @part, index, snapped)
    :whole if @part is :item(index) and yard.items[index] is :door(door) =>
      parts.with_point(yard, @part, 0, door_near(yard, to, door.width))
    :whole => parts.shifted(yard, @part, on_grid(to.x - @at.x), on_grid(to.y - @at.y))
  }
}

// Where the middle of a door goes, in the wall that's nearest to the point.
pub fn door_near(yard: Courtyard, point: Point, width: Int) -> Point {
  wall = yard.walls()[yard.wall_nearest(point)]
  along = on_grid(courtyard.millimetres(wall.share_nearest(point) * wall.length()))
  parts.door_point(yard, wall, F64(along), width)
}

// When one end of a line is dragged, this is the other.
fn Grip.anchor(self, yard: Courtyard) -> Point? {
  points = @part.points_in(yard)
  if @hold is :point(index) and points.size > 1 { points[(index + 1) % points.size] } else { none }
}

fn purpose(yard: Courtyard, part: Part) -> Purpose {
  if part is :item(index) and yard.items[index] is :aisle(_) { return :aisle }
  if is_area(yard, part) { :area } else { :wall }
}
