// Finds the shortest walk from each part of each aisle to an exit. A walk follows the middle of the
// aisles, through stops that are set out along them, and leaves it for waypoints to go round
// whatever is in the way. goals.stet says how the walks are searched for.
import ../geometry/plane { Point, Segment }
import ../geometry/shapes { Convex, any_comes_near, quarter_turn }
import ./clearance { has_room_to_stand, has_room_to_walk, side_room }
import ./courtyard
import ./floor { Exit, Floor, Lane }
import ./passages { Passages, waypoint_spacing }

part dead_ends, goals, search, shortcuts, thresholds

const stop_spacing = 500.0

// A walk round an obstacle looks this many stops ahead.
const detour_stops = 4

// No row reaches further than this from its middle, along a lane that crosses it.
const stops_in_half_a_row = 2

// A stop at a waypoint has no `lane`. One in the middle of a lane lists those that are `beside` it.
// A link out is one that crosses a threshold. `step_out` is for a waypoint that's only led to from
// one stop in the middle, and is how far it is from that.
data Stop {
  at: Point,
  lane: Size?,
  beside: List<Size> = [],
  has_link_out: Bool = false,
  step_out: F64 = 0.0,
}

// Lane i has the stops from `starts[i]` up to `starts[i + 1]`, and the waypoints' stops come last.
pub type Walkways {
  pub readonly passages: Passages,
  stops: List<Stop>,
  starts: List<Size>,
  open_exits: List<Exit> = [],
  // This only says which stops lead out at all. It has no shortcuts, so nobody follows its walks.
  any_exit: Goal = Goal {},
  // Where a stretch may head for, with the shortcuts. There's a goal for each exit if they're
  // shared out, and otherwise just one, for whichever is nearest.
  goals: List<Goal> = [],
  // The line across each exit, if they're shared out.
  thresholds: List<Convex> = [],
}

pub fn Walkways.of(floor: Floor) -> Walkways {
  var ways = Walkways { passages: Passages.of(floor), stops: [], starts: [0] }
  for index, lane in floor.lanes {
    steps = (lane.line.length() / stop_spacing).ceil().to_int_clamped(1, plane.reach)
    for step in 0..=steps {
      ways.stops.push(Stop { at: lane.line.at(F64(step) / F64(steps)), lane: index })
    }

    ways.starts.push(ways.stops.size)
  }

  middles = ways.middle_links(floor)
  var links = copy middles
  ways.add_waypoints(floor, edit links)
  ways.find_goals(floor, middles, links)
  ways
}

fn Walkways.stops_in(self, lane: Size) -> [Stop] { @stops[@starts[lane]..@starts[lane + 1]] }

fn Walkways.first_waypoint(self) -> Size { @starts[@starts.size - 1] }

// A step toward the middle of a lane ends there, or at the waypoints round whatever is in the way.
// So no walk needs a longer leg than this from one stop to the next.
fn longest_leg(floor: Floor) -> F64 {
  F64(floor.lanes.map(lane => lane.width).max() else 0) + 2.0 * waypoint_spacing
}

fn Walkways.nearest_stop(self, floor: Floor, lane: Size, point: Point) -> Size {
  steps = @starts[lane + 1] - @starts[lane] - 1
  share = floor.lanes[lane].line.share_nearest(point)
  @starts[lane] + (share * F64(steps)).round().to_int_clamped(0, steps)
}

// A stop leads to the next in its own lane, and to the nearest in any other lane that it stands in.
fn Walkways.middle_links(self, floor: Floor) -> List<List<Size>> {
  var links = List.filled(@stops.size, List<Size>())
  for from, stop in @stops {
    for index, lane in floor.lanes {
      if not lane.shape.covers(stop.at) or from + 1 == @starts[index + 1] { continue }
      to = if index == stop.lane { from + 1 } else { @nearest_stop(floor, index, stop.at) }
      leg = Segment(stop.at, @stops[to].at)
      if has_room_to_walk(floor, leg, :straight_on)
          and (index == stop.lane or @passages.keeps_to_lanes(leg)) {
        links[from].push(to)
        links[to].push(from)
      }
    }
  }

  links
}

// A waypoint by an obstacle is linked to the stops that are near it. Any other is only led to from
// the nearest, so that walks with no obstacle keep to the middle.
fn Walkways.add_waypoints(edit self, floor: Floor, edit links: List<List<Size>>) {
  waypoints = copy @passages.waypoints
  for index, waypoint in waypoints {
    here = @stops.size
    @stops.push(Stop { at: waypoint.at, lane: none })
    links.push([])
    var near = @middles_near(floor, waypoint.at)
    for middle in near { @stops[middle].beside.push(here) }
    if not waypoint.is_by_obstacle {
      if @nearest_in_sight(floor, near, waypoint.at) is some(middle) {
        links[middle].push(here)
        @stops[here].step_out = @leg(middle, here).length()
      }

      near.clear()
    }

    for other, earlier in waypoints[..index] {
      if (earlier.is_by_obstacle or waypoint.is_by_obstacle)
          and earlier.at.distance_to(waypoint.at) <= F64(detour_stops) * stop_spacing {
        near.push(@first_waypoint() + other)
      }
    }

    for other in near {
      if not @passages.is_clear(floor, Segment(waypoint.at, @stops[other].at)) { continue }
      links[other].push(here)
      links[here].push(other)
    }
  }
}

fn Walkways.middles_near(self, floor: Floor, point: Point) -> List<Size> {
  var near = List<Size>()
  for index, lane in floor.lanes {
    if not lane.shape.covers(point) { continue }
    nearest = @nearest_stop(floor, index, point)
    for stop in nearest - detour_stops..=nearest + detour_stops {
      if @starts[index] <= stop < @starts[index + 1] { near.push(stop) }
    }
  }

  near
}

// How someone who stands at `from` in a lane joins a walk, perhaps by way of a point that's further
// in. `length` is all the way to the exit, with what they had `walked` before.
pub data Joining {
  from: Point,
  inside: Point? = none,
  stop: Size,
  length: F64,
  goal: Size,
  exit: Size,
}

// This is for someone who has come as far as the middle of the lane. It has an answer for each
// goal, unless there's no way to any.
pub fn Walkways.join(self, floor: Floor, lane: Size, from: Point, walked: F64) -> List<Joining?> {
  // The nearest stop may be too close to a wall, when the one beside it isn't.
  nearest = @nearest_stop(floor, lane, from)
  for stop in [nearest, nearest - 1, nearest + 1] {
    if not @starts[lane] <= stop < @starts[lane + 1] { continue }
    if not @goals.any(goal => goal.is_reached_from(stop)) { continue }
    leg = Segment(from, @stops[stop].at)
    if not has_room_to_walk(floor, leg, :straight_on) { continue }
    to_stop = leg.length()
    return List.filled_by(@goals.size, goal => {
      walk = try @goals[goal].shortest_walk(stop)
      some(Joining { from, stop, length: to_stop + walk.length + walked, goal, exit: walk.exit })
    })
  }

  []
}

// Whether any walk passes near this part of a row that's in the lane. It's a quick way to rule out
// floor that's cut off.
pub fn Walkways.has_walk_near(self, floor: Floor, lane: Size, part: Segment) -> Bool {
  (one, other) = (@nearest_stop(floor, lane, part.from), @nearest_stop(floor, lane, part.to))
  first = max(min(one, other) - stops_in_half_a_row, @starts[lane])
  last = min(max(one, other) + stops_in_half_a_row, @starts[lane + 1] - 1)
  walks = @any_exit.walks[..]
  for middle in first..=last {
    if walks[middle] is not none or @stops[middle].beside.any(it => walks[it] is not none) {
      return true
    }
  }

  false
}

// The same as `join`, for someone who goes from the lane's side to a foothold.
pub fn Walkways.join_at_side(
  self,
  floor: Floor,
  lane: Size,
  from: Point,
  inside: Point,
  walked: F64,
) -> List<Joining?> {
  first = @stop_in_sight(floor, lane, inside) else return []
  var joinings = List<Joining?>(), is_clear = Answers {}
  for index, goal in @goals {
    // The nearest waypoint may be behind them, but they needn't look far ahead.
    var stop = first
    for _ in 0..detour_stops {
      next = goal.walks[stop]?.next else break
      leg = Segment(inside, @stops[next].at)
      if not is_clear.ask(next, () => @passages.is_clear(floor, leg)) { break }
      stop = next
    }

    to_stop = from.distance_to(inside) + inside.distance_to(@stops[stop].at)
    joinings.push(goal.walks[stop].map(walk => {
      length = to_stop + walk.length + walked
      Joining { from, inside, stop, length, goal: index, exit: walk.exit }
    }))
  }

  joinings
}

// A stop that can be walked straight to. If it has no walk, then nor has `from`.
fn Walkways.stop_in_sight(self, floor: Floor, lane: Size, from: Point) -> Size? {
  if @open_exits.is_empty() { return none }
  middle = @nearest_stop(floor, lane, from)
  if @nearest_in_sight(floor, [middle], from) is some(stop) { return stop }
  if @nearest_in_sight(floor, @stops[middle].beside, from) is some(stop) { return stop }
  longest = longest_leg(floor)
  var in_reach = List<Size>()
  for index, stop in @stops {
    if from.distance_to(stop.at) <= longest { in_reach.push(index) }
  }

  @nearest_in_sight(floor, in_reach, from)
}

fn Walkways.nearest_in_sight(self, floor: Floor, stops: [Size], from: Point) -> Size? {
  stops
    .sorted_by(stop => courtyard.millimetres(from.distance_to(@stops[stop].at)))
    .first_where(stop => @passages.is_clear(floor, Segment(from, @stops[stop].at)))
}

// The points at which the walk starts, turns and ends.
pub fn Walkways.turns(self, joining: Joining) -> List<Point> {
  var turns: List<Point> = [joining.from]
  if joining.inside is some(inside) { turns.push(inside) }
  var previous_lane: Size? = none
  var here = joining.stop
  while @goals[joining.goal].next_toward(here, joining.exit) is some(next) {
    stop = @stops[here]
    is_straight_on =
      stop.lane is not none and previous_lane == stop.lane and @stops[next].lane == stop.lane
    if not is_straight_on { turns.push(stop.at) }
    previous_lane = stop.lane
    here = next
  }

  turns + [@stops[here].at]
}

// The points in the middle of the lanes from which an exit can be reached.
pub fn Walkways.open_points(self) -> List<Point> {
  @middles_where(stop => @any_exit.is_reached_from(stop))
}

pub fn Walkways.points_leading_to(self, exits: [Size]) -> List<Point> {
  @middles_where(
    stop => @goals.any(goal => goal.shortest_walk(stop) is some(walk) and exits.has(walk.exit))
  )
}

fn Walkways.middles_where(self, is_wanted: fn(Size) -> Bool) -> List<Point> {
  var points = List<Point>()
  for index, stop in @stops[..@first_waypoint()] {
    if is_wanted(index) { points.push(stop.at) }
  }

  points
}

// Whether someone can come in by this exit, as far as the end of its landing.
pub fn Walkways.is_open(self, exit: Exit) -> Bool { @open_exits.has(exit) }
