// Setting out with two tapes. A point is where two tapes from two of the courtyard's corners meet,
// which works even where a string can't be pulled across.
import ../geometry/plane { Point, Segment }
import ../geometry/shapes { Outline }
import ../planning/courtyard { millimetres }
import ../planning/floor { Floor }

// Tapes that meet at under 30 degrees, or over 150, turn a small slip into a large one.
const least_sine = 0.5

// A tape may graze a wall or an obstacle by this much, since carpets often end right at one.
const graze = 5.0

pub data Tape { corner: Size, length: Int }

// The pair that fixes a point of the floor most surely. It's none if no good pair can reach it.
pub fn tapes_to(floor: Floor, point: Point) -> (Tape, Tape)? {
  lines = floor.outline.edges.map(wall => Segment(wall.from, point))
  in_sight =
    List.filled_by(lines.size, corner => corner).filter(corner => can_pull(floor, lines[corner]))
  var best: (Tape, Tape)? = none
  var least_doubt = F64.infinity()
  for i, first in in_sight {
    for second in in_sight[i + 1..] {
      sine = (lines[first].angle() - lines[second].angle()).sin().abs()
      doubt = (lines[first].length() + lines[second].length()) / sine
      if sine >= least_sine and doubt < least_doubt {
        best = (tape(first, lines[first]), tape(second, lines[second]))
        least_doubt = doubt
      }
    }
  }

  best
}

fn tape(corner: Size, line: Segment) -> Tape { Tape { corner, length: millimetres(line.length()) } }

fn can_pull(floor: Floor, line: Segment) -> Bool {
  middle = line.at(0.5)
  walls = floor.outline.edges
  (floor.outline.encloses(middle) or walls.any(wall => wall.distance_to(middle) <= graze))
    and not walls.any(wall => wall.meets(line) and straddles(wall, line) and straddles(line, wall))
    and not floor.obstacles.any(obstacle => passes_through(line, obstacle.outline))
}

fn passes_through(line: Segment, outline: Outline) -> Bool {
  outline.bounds.is_within(0, line.bounds())
    and outline.edges.any(edge => edge.meets(line) and straddles(line, edge))
}

// Whether the ends of `line` are plainly on opposite sides of `other`.
fn straddles(line: Segment, other: Segment) -> Bool {
  (from, to) = (F64(other.side(line.from)), F64(other.side(line.to)))
  margin = graze * other.length()
  min(from, to) < -margin and max(from, to) > margin
}
