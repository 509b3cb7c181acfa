// Setting out with two tapes. A point is where two tapes from the courtyard's walls meet, which
// works even where a string can't be pulled across.
import ../geometry/plane { Point, Rect, Segment }
import ../geometry/shapes { Outline, any_comes_near, quarter_turn }
import ../planning/courtyard { millimetres }
import ../planning/floor { Floor }

// Tapes that meet at under 30 degrees, or over 150, turn a small slip into a large one.
const least_sine = 0.5

// A tape may graze a wall or an obstacle by this much, since carpets often end right at one.
const graze = 5.0

// A piece of tape that's no longer than this is too short to be judged by itself.
const scrap = 4.0 * graze

// A tape is held at a corner, or a whole number of metres from it along the wall that it begins.
pub data Tape { corner: Size, metres_along: Int, line: Segment }

pub fn Tape.length(self) -> Int { millimetres(@line.length()) }

// A good pair for a point of the floor, or none if none can reach it. The best two corners in sight
// come first, since they can be found without measuring. If one of those is no use, the others may
// be far off, so they compete with every point on the walls.
pub fn tapes_to(floor: Floor, point: Point) -> (Tape, Tape)? {
  walls = floor.outline.edges
  by_corners = surest_pair(from_corners(walls, point), line => is_in_sight(floor, line))
  if by_corners is some((a, b)) and can_pull(floor, a.line) and can_pull(floor, b.line) {
    return by_corners
  }

  surest_pair(from_walls(walls, point), line => can_pull(floor, line))
}

fn from_corners(walls: [Segment], point: Point) -> List<Tape> {
  List.filled_by(walls.size, corner => {
    Tape { corner, metres_along: 0, line: Segment(walls[corner].from, point) }
  })
}

fn from_walls(walls: [Segment], point: Point) -> List<Tape> {
  var tapes = List<Tape>()
  for corner, wall in walls {
    for metres_along in 0..millimetres(wall.length() - graze).ceil_div(1000) {
      line = Segment(wall.at(F64(metres_along * 1000) / wall.length()), point)

      // A tape with no length would meet the other at no angle.
      if line.length() > graze { tapes.push(Tape { corner, metres_along, line }) }
    }
  }

  tapes
}

// The pair that's shortest for how squarely it meets, and of equal ones the first. A pair's doubt
// is at least its length, so trying short tapes first leaves most of a large court's walls untried.
fn surest_pair(tapes: [Tape], is_usable: fn(Segment) -> Bool) -> (Tape, Tape)? {
  lengths = tapes.map(tape => tape.line.length())
  var usable = List<Size>(), best: (F64, Size, Size)? = none
  for next in List.filled_by(tapes.size, i => i).sorted_by(i => lengths[i]) {
    if best is some((doubt, _, _)) and lengths[usable[0]] + lengths[next] > doubt { break }
    if not is_usable(tapes[next].line) { continue }
    for other in usable {
      (first, second) = (min(other, next), max(other, next))
      sine = (tapes[first].line.angle() - tapes[second].line.angle()).sin().abs()
      pair = ((lengths[first] + lengths[second]) / sine, first, second)
      if sine >= least_sine and (best is not some(rival) or pair < rival) { best = pair }
    }

    usable.push(next)
  }

  (_, first, second) = try best
  (tapes[first], tapes[second])
}

// A line can cross nothing and still be off the floor: it may start in an obstacle, be squeezed
// behind one, or slip outside at a corner.
fn can_pull(floor: Floor, line: Segment) -> Bool {
  is_in_sight(floor, line) and starts_clear(floor, line) and pieces(floor, line).all(piece => {
    has_floor_beside(floor, piece, 0.25) and has_floor_beside(floor, piece, 0.75)
  })
}

// If an obstacle touches the start, the tape has to be by open floor straight away.
fn starts_clear(floor: Floor, line: Segment) -> Bool {
  is_touched = floor.obstacles.any(obstacle => obstacle.covers(line.from))
    or any_comes_near(floor.obstacles, Segment(line.from, line.from), millimetres(graze))
  not is_touched
    or line.length() <= graze
    or has_floor_beside(floor, line, 2.0 * graze / line.length())
}

// Cuts a line wherever it grazes a corner, which is the only way that it can leave the floor
// without crossing an edge.
fn pieces(floor: Floor, line: Segment) -> List<Segment> {
  var shares: List<F64> = [0.0, 1.0]
  shares.append(grazed_corners(floor.outline, line))
  for obstacle in floor.obstacles { shares.append(grazed_corners(obstacle.outline, line)) }
  cuts = shares.sorted().map(share => line.at(share))
  List
    .filled_by(cuts.size - 1, i => Segment(cuts[i], cuts[i + 1]))
    .filter(piece => piece.length() > scrap)
}

// Each is given as a share of the way along the line.
fn grazed_corners(outline: Outline, line: Segment) -> List<F64> {
  if not may_graze(line, outline.bounds) { return [] }
  outline.edges
    .filter(edge => line.distance_to(edge.from) <= graze)
    .map(edge => line.share_nearest(edge.from))
}

// Looks to both sides at a share of the way along the line. It looks no closer than 3 mm, where
// rounding can open a crack between things that touch.
fn has_floor_beside(floor: Floor, line: Segment, share: F64) -> Bool {
  [3.0, -3.0, graze, -graze].any(gap => {
    beside = line.at(share).toward(line.angle() + quarter_turn, gap)
    floor.outline.encloses(beside) and not floor.obstacles.any(obstacle => obstacle.covers(beside))
  })
}

fn is_in_sight(floor: Floor, line: Segment) -> Bool {
  middle = line.at(0.5)
  walls = floor.outline.edges
  (floor.outline.encloses(middle) or walls.any(wall => wall.distance_to(middle) <= graze))
    and not walls.any(wall => wall.meets(line) and straddles(wall, line) and straddles(line, wall))
    and not floor.obstacles.any(obstacle => passes_through(line, obstacle.outline))
}

fn passes_through(line: Segment, outline: Outline) -> Bool {
  may_graze(line, outline.bounds)
    and outline.edges.any(edge => edge.meets(line) and straddles(line, edge))
}

// This quickly rules out most obstacles, since no part of one is further from its middle than its
// width or its height.
fn may_graze(line: Segment, bounds: Rect) -> Bool {
  (width, height) = (bounds.right - bounds.left, bounds.bottom - bounds.top)
  line.distance_to(bounds.middle()) <= F64(max(width, height)) + graze
}

// Whether the ends of `line` are plainly on opposite sides of `other`.
fn straddles(line: Segment, other: Segment) -> Bool {
  (from, to) = (F64(other.side(line.from)), F64(other.side(line.to)))
  margin = graze * other.length()
  min(from, to) < -margin and max(from, to) > margin
}
