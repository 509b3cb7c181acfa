// Looks for the one new aisle that would gain the most places. It tries a few hundred likely ones,
// so a better one may exist.
import ../geometry/plane { Point, Segment }
import ./courtyard { Aisle, Courtyard }
import ./floor { Floor }
import ./plan { pieces_at, proposals }
import ./sharing { Piece, usable_places }
import ./walkways { Walkways }

const most_starts = 24
const most_targets = 12

// An aisle is carried forward in steps of this length, until something is in its way.
const stride = 300.0

pub fn best_aisle(yard: Courtyard, slide: Int) -> Aisle? {
  floor = Floor.of(yard)
  ways = Walkways.of(floor)
  pieces = pieces_at(floor, ways, slide)
  var best: Aisle? = none
  var most = usable_places(pieces)

  // Of two aisles that gain the same, the shorter wins.
  lines = candidates(floor, ways, pieces.filter(piece => piece.fate is :cut_off))
  for line in lines.sorted_by(line => courtyard.millimetres(line.length())) {
    aisle = Aisle { line: Segment(floor.frame.to_plan(line.from), floor.frame.to_plan(line.to)) }
    trial = with_aisle(yard, aisle)
    if trial.problem() is not none { continue }
    places = usable_places(proposals(trial, slide))
    if places > most { (best, most) = (aisle, places) }
  }

  best
}

pub fn with_aisle(yard: Courtyard, aisle: Aisle) -> Courtyard {
  Courtyard { ..yard, items: yard.items + [:aisle(aisle)] }
}

// Each starts where there's already a way out. It runs straight through the rows, or else heads for
// the end of a stretch that's cut off.
fn candidates(floor: Floor, ways: Walkways, cut_off: [Piece]) -> List<Segment> {
  targets = spread(cut_off, most_targets).flat_map(piece => ends_of(piece))
  front = targets.map(target => target.y).min() else return []
  back = targets.map(target => target.y).max() else return []
  starts = ways.open_points()
  var lines = List<Segment>()
  for start in spread(starts, most_starts) {
    forward = furthest(floor, start, Point(start.x, min(front, start.y)))
    backward = furthest(floor, start, Point(start.x, max(back, start.y)))
    lines.extend([Segment(start, forward), Segment(start, backward), Segment(backward, forward)])
  }

  for target in targets {
    nearest = starts.min_by(start => courtyard.millimetres(start.distance_to(target))) else break
    for start in [nearest] + spread(starts, 4) {
      lines.push(Segment(start, furthest(floor, start, target)))
    }
  }

  lines
}

// These are in the middle of the piece's first and last places.
fn ends_of(piece: Piece) -> List<Point> {
  (inset, y) = ((piece.rect.right - piece.rect.left) / piece.places / 2, piece.rect.middle().y)
  [Point(piece.rect.left + inset, y), Point(piece.rect.right - inset, y)]
}

// How far someone can walk in a straight line toward `goal`.
fn furthest(floor: Floor, start: Point, goal: Point) -> Point {
  line = Segment(start, goal)
  steps = (line.length() / stride).ceil().to_int_clamped(1, plane.reach)
  var reached = start
  for step in 1..=steps {
    next = line.at(F64(step) / F64(steps))
    if not walkways.is_walkable(floor, Segment(reached, next)) or not floor.outline.encloses(next) {
      break
    }

    reached = next
  }

  reached
}

// At most `count` of the items, evenly spaced from the first to the last.
fn spread<T: Copy>(items: [T], count: Int) -> List<T> {
  if items.size <= count { return items }
  List.filled_by(count, i => items[i * (items.size - 1) / (count - 1)])
}
