// Finds the parts of a lane that are marked red, where no exit can be reached from any of its
// width.
part of walkways

// Fewer unreachable stops than this in a row are just the end of an aisle that meets a wall.
const fewest_lost_stops = 4

// This is less than the leeway in the tightest passage that a walk is taken through.
const probe_spacing = 10

// Each runs down the middle of the lane, and takes in its whole width.
pub fn Walkways.dead_ends(self, floor: Floor, lane: Size) -> List<Segment> {
  stops = @stops_in(lane)
  is_live = List.filled_by(stops.size, i => {
    @any_exit.is_reached_from(@starts[lane] + i) or @has_walk_beside(floor, lane, stops[i].at)
  })

  if not is_live.has(true) { return [floor.lanes[lane].line] }
  var dead_ends = List<Segment>(), first = 0
  for index in 0..=stops.size {
    if index < stops.size and not is_live[index] and floor.outline.encloses(stops[index].at) {
      continue
    }

    if index - first >= fewest_lost_stops {
      from = red_starts(floor, stops, is_live, first, 1)
      dead_ends.push(Segment(from, red_starts(floor, stops, is_live, index - 1, -1)))
    }

    first = index + 1
  }

  dead_ends
}

// A stop that's just short of an obstacle has no room for a walk, but its floor isn't cut off.
fn red_starts(floor: Floor, stops: [Stop], is_live: [Bool], end: Size, onward: Int) -> Point {
  if is_live.get(end - onward) != true { return stops[end].at }
  step = Segment(stops[end - onward].at, stops[end].at)
  is_cut_off = floor.obstacles.any(it => it.covers(step.to) or it.outline.meets(step))
  stops[if is_cut_off { end } else { end + onward }].at
}

// Whether an exit can be reached from any of the lane's width, by a stop that has no walk itself.
// Someone who's between two stops is either level with one, or came in at the side.
fn Walkways.has_walk_beside(self, floor: Floor, lane: Size, middle: Point) -> Bool {
  (heading, half) = (floor.lanes[lane].line.angle(), F64(floor.lanes[lane].width) / 2.0)
  sides = [half, -half].map(offset => middle.toward(heading + quarter_turn, offset))
  across = Segment(sides[0], sides[1])

  // With nothing solid near, they could walk to the stop.
  near = side_room + courtyard.millimetres(stop_spacing) / 2
  if not (any_comes_near(floor.walls, across, near)
      or any_comes_near(floor.obstacles, across, near)) {
    return false
  }

  @has_walk_from(floor, lane, across) or sides.any(side => {
    ends = [0.5, -0.5].map(share => side.toward(heading, share * stop_spacing))
    @has_walk_from(floor, lane, Segment(ends[0], ends[1]))
  })
}

fn Walkways.has_walk_from(self, floor: Floor, lane: Size, line: Segment) -> Bool {
  var had_room = false
  for along in 0..=courtyard.millimetres(line.length()) by probe_spacing {
    probe = line.at(F64(along) / line.length())
    has_room = @passages.is_clear_at(floor, probe)
    if has_room and not had_room and @sees_a_walk(floor, lane, probe) { return true }
    had_room = has_room
  }

  false
}

fn Walkways.sees_a_walk(self, floor: Floor, lane: Size, from: Point) -> Bool {
  stop = @stop_in_sight(floor, lane, from) else return false
  if @any_exit.walks[stop] is not none { return true }

  // A stop that's seen through a doorway may have no walk only because it's outside the walls.
  not floor.outline.encloses(@stops[stop].at)
    and @open_exits.any(exit => @passages.is_clear(floor, Segment(from, exit.at)))
}
