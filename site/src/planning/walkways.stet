// Finds the shortest walk from each part of each aisle to an exit. A walk follows the middle of the
// aisles, through stops that are set out along them.
import ../geometry/plane { Point, Segment }
import ../geometry/shapes { any_comes_near }
import ./floor { Floor }

// A walk keeps half of this from every wall and obstacle.
pub const clear_width = 750

const stop_spacing = 500.0

// Fewer unreachable stops than this in a row are just the end of an aisle that meets a wall.
const fewest_lost_stops = 4

// `next` is the stop to go to, and is none at the exit itself.
data Walk { length: F64, next: Size?, exit: Size }
data Stop { at: Point, lane: Size, walk: Walk? = none }

// Lane i has the stops from `starts[i]` up to `starts[i + 1]`.
pub type Walkways { stops: List<Stop>, starts: List<Size> }

pub fn Walkways.of(floor: Floor) -> Walkways {
  var ways = Walkways { stops: [], starts: [0] }
  for index, lane in floor.lanes {
    steps = (lane.line.length() / stop_spacing).ceil().to_int_clamped(1, plane.reach)
    for step in 0..=steps {
      ways.stops.push(Stop { at: lane.line.at(F64(step) / F64(steps)), lane: index })
    }

    ways.starts.push(ways.stops.size)
  }

  ways.walk_in_from_exits(floor)
  ways
}

// This looks only at edges, so it's for a leg that has an end on open floor.
pub fn is_walkable(floor: Floor, leg: Segment) -> Bool {
  not any_comes_near(floor.walls, leg, clear_width / 2)
    and not any_comes_near(floor.obstacles, leg, clear_width / 2)
}

fn has_room_to_stand(floor: Floor, point: Point) -> Bool {
  is_walkable(floor, Segment(point, point))
    and not floor.obstacles.any(obstacle => obstacle.covers(point))
}

fn Walkways.nearest_stop(self, floor: Floor, lane: Size, point: Point) -> Size {
  steps = @starts[lane + 1] - @starts[lane] - 1
  share = floor.lanes[lane].line.share_nearest(point)
  @starts[lane] + (share * F64(steps)).round().to_int_clamped(0, steps)
}

// A stop leads to the next in its own lane, and to the nearest in any other lane that it stands in.
fn Walkways.links(self, floor: Floor) -> List<List<Size>> {
  var links = List.filled(@stops.size, List<Size>())
  for from, stop in @stops {
    for index, lane in floor.lanes {
      if not lane.shape.covers(stop.at) or from + 1 == @starts[index + 1] { continue }
      to = if index == stop.lane { from + 1 } else { @nearest_stop(floor, index, stop.at) }
      if is_walkable(floor, Segment(stop.at, @stops[to].at)) {
        links[from].push(to)
        links[to].push(from)
      }
    }
  }

  links
}

data Visit { stop: Size, walk: Walk }

fn is_shorter(first: Visit, second: Visit) -> Bool { first.walk.length < second.walk.length }

// This is Dijkstra's search, from all the exits at once.
fn Walkways.walk_in_from_exits(edit self, floor: Floor) {
  links = @links(floor)
  var waiting = Heap<Visit>()
  for index, exit in floor.exits {
    if not has_room_to_stand(floor, exit.at) { continue }
    walk = Walk { length: 0.0, next: none, exit: index }
    waiting.push(Visit { stop: @starts[exit.lane], walk }, is_shorter)
  }

  while waiting.pop(is_shorter) is some(visit) {
    if @stops[visit.stop].walk is not none { continue }
    @stops[visit.stop].walk = visit.walk
    for other in links[visit.stop] {
      length = visit.walk.length + @stops[visit.stop].at.distance_to(@stops[other].at)
      walk = Walk { length, next: visit.stop, exit: visit.walk.exit }
      waiting.push(Visit { stop: other, walk }, is_shorter)
    }
  }
}

// How someone who stands at `from` in a lane joins its walk. `length` is all the way to the exit.
pub data Joining { from: Point, stop: Size, length: F64, exit: Size }

pub fn Walkways.join(self, floor: Floor, lane: Size, from: Point) -> Joining? {
  // The nearest stop may be too close to a wall, when the one beside it isn't.
  nearest = @nearest_stop(floor, lane, from)
  for index in [nearest, nearest - 1, nearest + 1] {
    if not @starts[lane] <= index < @starts[lane + 1] { continue }
    walk = @stops[index].walk else continue
    leg = Segment(from, @stops[index].at)
    if is_walkable(floor, leg) {
      return Joining { from, stop: index, length: leg.length() + walk.length, exit: walk.exit }
    }
  }

  none
}

// The points at which the walk starts, turns and ends.
pub fn Walkways.turns(self, joining: Joining) -> List<Point> {
  var turns: List<Point> = [joining.from]
  var previous_lane: Size? = none
  var stop = @stops[joining.stop]
  while stop.walk?.next is some(next) {
    if previous_lane != stop.lane or @stops[next].lane != stop.lane { turns.push(stop.at) }
    previous_lane = stop.lane
    stop = @stops[next]
  }

  turns + [stop.at]
}

// The points in the middle of the lanes from which an exit can be reached.
pub fn Walkways.open_points(self) -> List<Point> {
  @stops.filter(stop => stop.walk is not none).map(stop => stop.at)
}

// Whether someone can come in by this exit, as far as the end of its landing.
pub fn Walkways.is_open(self, exit: floor.Exit) -> Bool {
  @stops[@starts[exit.lane]..@starts[exit.lane + 1]].all(stop => stop.walk is not none)
}

// The parts of a lane from which no exit can be reached.
pub fn Walkways.dead_ends(self, floor: Floor, lane: Size) -> List<Segment> {
  stops = @stops[@starts[lane]..@starts[lane + 1]]
  if stops.all(stop => stop.walk is none) { return [floor.lanes[lane].line] }
  var dead_ends = List<Segment>(), first = 0
  for index in 0..=stops.size {
    if stops.get(index) is some(stop) and stop.walk is none and floor.outline.encloses(stop.at) {
      continue
    }

    if index - first >= fewest_lost_stops {
      dead_ends.push(Segment(stops[first].at, stops[index - 1].at))
    }

    first = index + 1
  }

  dead_ends
}
