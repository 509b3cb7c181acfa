// Pulls a point that's being drawn to where it was probably meant to go.
import ../geometry/plane { Point }
import ../geometry/shapes { quarter_turn }
import ../planning/courtyard { Courtyard }
import ../planning/floor

pub const grid = 100

// What a point is for. An aisle's end joins doors and aisles, and an area's corner joins corners.
pub type Purpose = spot | wall | aisle | area

pub fn on_grid(length: Int) -> Int { (length + grid / 2).floor_div(grid) * grid }

// `anchor` is the other end of the line that's being drawn, if there is one.
pub fn snap(yard: Courtyard, purpose: Purpose, point: Point, anchor: Point?, slack: F64) -> Point {
  if nearest(magnets(yard, purpose), point, slack) is some(magnet) { return magnet }
  if anchor is some(from) {
    in_line = directions(yard, purpose).map(angle => along(from, angle, point))
    if nearest(in_line, point, slack) is some(aligned) { return aligned }
  }

  Point(on_grid(point.x), on_grid(point.y))
}

fn nearest(choices: [Point], point: Point, slack: F64) -> Point? {
  best = try choices.min_by(choice => courtyard.millimetres(choice.distance_to(point)))
  if best.distance_to(point) <= slack { best } else { none }
}

fn magnets(yard: Courtyard, purpose: Purpose) -> List<Point> {
  joined = yard.items.flat_map(item => match (purpose, item) {
    (:aisle, :door(door)) => [floor.landing(yard, door).to]
    (:aisle, :aisle(_)) | (:area, :area(_)) => item.points()
    else => List<Point>()
  })

  if purpose == :area { yard.corners + joined } else { joined }
}

// Aisles and areas waste the least floor when they run along the rows or straight across them.
fn directions(yard: Courtyard, purpose: Purpose) -> List<F64> {
  facing = yard.facing().to_radians()
  if purpose is :aisle | :area {
    [facing, facing + quarter_turn, 0.0, quarter_turn]
  } else {
    [0.0, quarter_turn]
  }
}

// The point nearest to `point` that's a whole number of grid steps from `from` at this angle.
fn along(from: Point, angle: F64, point: Point) -> Point {
  distance = F64(point.x - from.x) * angle.cos() + F64(point.y - from.y) * angle.sin()
  from.toward(angle, F64(on_grid(courtyard.millimetres(distance))))
}
