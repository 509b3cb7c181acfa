// Finds the ways out from the ends of a gap in a row. People walk along their row into a lane that
// crosses it, and each such lane is tried in up to three ways, the plainest first:
//
// 1. `ways_to_the_middle` goes down the middle of the row to the middle of the lane. If there's
//    room for that, nothing else is tried.
// 2. `ways_to_the_near_side` turns as soon as it's inside the lane, short of what stands there.
// 3. `ways_over_the_depth` tries lines all over the row's depth, and as far into the lane as each
//    is clear. It's the slowest, but is what finds any strip of 85 cm.
//
// The last two are in footholds.stet.
import ../geometry/plane { Coordinate, Point, Rect, Segment }
import ../geometry/shapes { Convex }
import ../geometry/spans { Band, Span }
import ./clearance { Going, clear_width, has_room_to_walk, is_in_the_way, side_room }
import ./floor { Floor }
import ./passages
import ./walkways { Joining, Walkways }

part footholds

// The best way that's known to each goal. It's empty if none has been found.
type Found = List<Joining?>

// Where a row passes through a lane. A deep row may only do that at its front or its back.
data Crossing { lane: Size, span: Span, is_at_middle: Bool }

pub type Row { floor: read Floor, ways: read Walkways, band: Band, crossings: List<Crossing> }

pub fn Row.of(floor: Floor, ways: Walkways, band: Band) -> Row {
  middle = line_at(band.middle())

  // A lane that gets this far in takes enough of a deep row's depth to walk into.
  core = Band { front: band.front + clear_width, back: band.back - clear_width }
  var crossings = List<Crossing>()
  for index, lane in floor.lanes {
    if middle.shape_shadow(lane.shape) is some(span) {
      crossings.push(Crossing { lane: index, span, is_at_middle: true })
    } else if core.front < core.back and core.shape_shadow(lane.shape) is some(span) {
      crossings.push(Crossing { lane: index, span, is_at_middle: false })
    }
  }

  Row { floor, ways, band, crossings }
}

fn line_at(y: Coordinate) -> Band { Band { front: y, back: y + 1 } }

// The ways out from one end of a gap. One that's `past_a_post` gets into an exit's landing off the
// row's middle, which the door's own wall is in the way of. That seats nobody and moves no carpet,
// but a stretch that has another way takes it if it's nearer.
pub type End { ways: Found = [], past_a_post: Found = [] }

pub fn End.is_open(self) -> Bool { not @ways.is_empty() }

// Tries each lane that crosses the `empty` part of the row, beside the end that's at `x`.
pub fn Row.end_at(self, x: Coordinate, empty: Span) -> End {
  var end = End {}
  for crossing in @crossings {
    (lane, span) = (crossing.lane, crossing.span)
    if not empty.from <= span.middle() <= empty.to { continue }
    start = Point(x, @band.middle())
    leg = Segment(start, entry_to(span, start, min(span.length(), @floor.lanes[lane].width) / 2))
    if @ways_to_the_middle(crossing, leg) is some(found) {
      keep_shorter(edit end.ways, found)
      continue
    }

    through = Segment(Point(span.from, start.y), Point(span.to, start.y))
    if not @ways.has_walk_near(@floor, lane, through) { continue }
    is_by_wall = is_in_the_way(@floor.walls, leg)
    approach = Approach.of(self, lane, x)
    near_side = approach.ways_to_the_near_side()
    others = approach.ways_over_the_depth(near_side, is_by_wall)
    keep_shorter(edit end.ways, near_side)
    if is_by_wall and @floor.exits.any(exit => exit.lane == lane) {
      keep_shorter(edit end.past_a_post, others)
    } else {
      keep_shorter(edit end.ways, others)
    }
  }

  end
}

// The shortest way to each goal from a carpet that's been laid in this gap.
pub fn shortest_ways(take left: End, take right: End, gap: Span, carpet: Rect) -> List<Joining> {
  End { ways, past_a_post } = take left
  var best = ways, by_posts = past_a_post
  keep_shorter(edit best, take right.ways)
  if best.is_empty() { return [] }

  // These are measured from the carpet, since all of the spare length may be at their end.
  keep_shorter(edit by_posts, take right.past_a_post)
  for edit found in by_posts {
    if edit found is some(way) {
      is_to_the_left = way.from.x <= carpet.left
      way.length += F64(if is_to_the_left { carpet.left - gap.from } else { gap.to - carpet.right })
    }
  }

  keep_shorter(edit best, by_posts)
  best.filter_map(way => way)
}

// This is none if the leg has no room, or no walk goes on from there.
fn Row.ways_to_the_middle(self, crossing: Crossing, leg: Segment) -> Found? {
  if not crossing.is_at_middle { return none }
  found = @ways.join(@floor, crossing.lane, leg.to, leg.length())
  if found.is_empty() or not has_room_to_walk(@floor, leg, :straight_on) { return none }
  @still_open(found, leg)
}

// The point that's this far into a lane, for someone who comes along the row from `start`.
fn entry_to(lane: Span, start: Point, depth: Int) -> Point {
  Point(if start.x <= lane.from { lane.from + depth } else { lane.to - depth }, start.y)
}

// The ways that are left for someone who has come along this leg, which may go through an exit.
fn Row.still_open(self, take found: Found, leg: Segment) -> Found {
  if not @ways.leads_out(leg) { return found }
  found.map(it => if it is some(way) and @ways.has_left_before(@floor, way, leg) {
    none
  } else {
    it
  })
}

fn has_any(found: Found) -> Bool { found.any(way => way is not none) }

fn has_all(found: Found) -> Bool { not found.is_empty() and found.all(way => way is not none) }

// Of two equally long ways to a goal, the one that was found first is kept.
fn keep_shorter(edit best: Found, take found: Found) {
  if best.is_empty() {
    if has_any(found) { best = found }
    return
  }

  for it in take found {
    if it is some(way) and way.length < (best[way.goal]?.length else F64.infinity()) {
      best[way.goal] = way
    }
  }
}
