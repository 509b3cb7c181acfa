// Looks for the one new aisle that would gain the most places. It tries a few hundred likely ones,
// so a better one may exist.
import ../geometry/plane { Point, Segment }
import ./clearance { has_room_to_walk }
import ./courtyard { Aisle, Courtyard, Group }
import ./floor { Floor }
import ./plan { pieces_at, proposals }
import ./sharing { Piece, usable_places }
import ./walkways { Walkways }

const most_starts = 24
const most_targets = 12

// An aisle is carried forward in steps of this length, until something is in its way.
const stride = 300.0

pub fn best_aisle(yard: Courtyard, slide: Int) -> Aisle? {
  floor = Floor.of(yard)
  ways = Walkways.of(floor)
  pieces = pieces_at(floor, ways, slide)
  var best: Aisle? = none
  var most = usable_places(pieces)

  // Of two aisles that gain the same, the shorter wins.
  lines = candidates(floor, ways, pieces)
  for line in lines.sorted_by(line => courtyard.millimetres(line.length())) {
    aisle = Aisle { line: Segment(floor.frame.to_plan(line.from), floor.frame.to_plan(line.to)) }
    trial = with_aisle(yard, aisle)
    if trial.problem() is not none { continue }
    places = usable_places(proposals(trial, slide))
    if places > most { (best, most) = (aisle, places) }
  }

  best
}

pub fn with_aisle(yard: Courtyard, aisle: Aisle) -> Courtyard {
  Courtyard { ..yard, items: yard.items + [:aisle(aisle)] }
}

// Each starts where there's already a way out. It runs straight through the rows, or else heads for
// the end of a stretch that has no way to an exit for its group.
fn candidates(floor: Floor, ways: Walkways, pieces: [Piece]) -> List<Segment> {
  stranded = spread(pieces.filter(it => it.fate is :cut_off | :no_exit_for_group), most_targets)
  targets = stranded.flat_map(piece => ends_of(piece))
  front = targets.map(target => target.y).min() else return []
  back = targets.map(target => target.y).max() else return []
  starts = ways.open_points()
  var lines = List<Segment>()
  for start in spread(starts, most_starts) {
    forward = furthest(floor, start, Point(start.x, min(front, start.y)))
    backward = furthest(floor, start, Point(start.x, max(back, start.y)))
    lines.extend([Segment(start, forward), Segment(start, backward), Segment(backward, forward)])
  }

  for piece in stranded {
    // The nearest way out may only lead to exits that wouldn't take these people.
    useful = ways.points_leading_to(exits_with_room(floor, pieces, piece.group))
    for target in ends_of(piece) {
      lines.append(lines_toward(floor, starts, target))
      if useful != starts { lines.append(lines_toward(floor, useful, target)) }
    }
  }

  lines
}

fn lines_toward(floor: Floor, starts: [Point], target: Point) -> List<Segment> {
  nearest = starts.min_by(start => courtyard.millimetres(start.distance_to(target))) else return []
  ([nearest] + spread(starts, 4)).map(start => Segment(start, furthest(floor, start, target)))
}

// The exits that would take another stretch of this group.
fn exits_with_room(floor: Floor, pieces: [Piece], group: Group) -> List<Size> {
  var exits = List<Size>()
  for index, exit in floor.exits {
    given = pieces.filter(it => it.fate is :seated(way) and way.exit == index).sum(it => it.places)
    is_full = exit.capacity is some(most) and most - given < floor.sizes.fewest_places
    if exit.ticks.has(group) and not is_full { exits.push(index) }
  }

  exits
}

// These are in the middle of the piece's first and last places.
fn ends_of(piece: Piece) -> List<Point> {
  (inset, y) = ((piece.rect.right - piece.rect.left) / piece.places / 2, piece.rect.middle().y)
  [Point(piece.rect.left + inset, y), Point(piece.rect.right - inset, y)]
}

// How far someone can walk in a straight line toward `goal`.
fn furthest(floor: Floor, start: Point, goal: Point) -> Point {
  line = Segment(start, goal)
  steps = (line.length() / stride).ceil().to_int_clamped(1, plane.reach)
  var reached = start
  for step in 1..=steps {
    next = line.at(F64(step) / F64(steps))
    has_room = has_room_to_walk(floor, Segment(reached, next), :straight_on)
    if not has_room or not floor.outline.encloses(next) { break }
    reached = next
  }

  reached
}

// At most `count` of the items, evenly spaced from the first to the last.
fn spread<T: Copy>(items: [T], count: Int) -> List<T> {
  if items.size <= count { return items }
  List.filled_by(count, i => items[i * (items.size - 1) / (count - 1)])
}
