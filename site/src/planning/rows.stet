// Lays the rows at one slide: breaks each at whatever stands in it, fits whole places into the
// pieces, and looks for a way out of each.
import ../geometry/borders { patch_at }
import ../geometry/plane { Coordinate, Point, Rect, Segment, reach }
import ../geometry/shapes { Convex }
import ../geometry/spans { Band, Span }
import ./clearance { clear_width, has_room_to_walk, is_in_the_way, side_room }
import ./courtyard { Group }
import ./floor { Floor, Lane }
import ./passages
import ./walkways { Joining, Walkways }

part row_lines

// Someone who can't turn at the very edge of an aisle tries again after each step of this length.
const entry_step = 50

// A piece of a row that has room for a stretch. It has the shortest way to each goal that it can
// reach, and is cut off if there's none. `gap` is the free floor that it was laid in.
pub data Run { group: Group, rect: Rect, gap: Span, places: Size, ways: List<Joining> }

// The best way that's known to each goal. It's empty if none has been found.
type Found = List<Joining?>

// The free floor in one row of one group.
data Gap { group: Group, span: Span }

// Where a row passes through a lane. A deep row may only do that at its front or its back.
data Crossing { lane: Size, span: Span, is_at_middle: Bool }

// The first row that could be laid begins `slide` behind the imam's line.
pub fn lay(floor: Floor, ways: Walkways, slide: Int) -> List<Run> {
  (depth, bounds) = (floor.sizes.row_depth, floor.outline.bounds)
  var runs = List<Run>()
  var front = slide + max(0, (bounds.top - slide).ceil_div(depth)) * depth
  while front + depth <= bounds.bottom {
    runs.append(lay_row(floor, ways, Band { front, back: front + depth }))
    front += depth
  }

  runs
}

fn lay_row(floor: Floor, ways: Walkways, band: Band) -> List<Run> {
  gaps = gaps_in(floor, band)
  crossings = crossings_in(floor, band)
  List.filled_by(gaps.size, i => {
    // People leave along their row, and can't get past the next stretch in it.
    span = gaps[i].span
    to_left = Span { from: if i > 0 { gaps[i - 1].span.to } else { -reach }, to: span.from }
    to_right = Span { from: span.to, to: gaps.get(i + 1)?.span.from else reach }
    var by_posts: Found = []
    left = ways_across(floor, ways, crossings, to_left, band, span.from, edit by_posts)
    right = ways_across(floor, ways, crossings, to_right, band, span.to, edit by_posts)
    fill(floor, gaps[i], band, left, right, by_posts)
  })
}

// These are in order from left to right, and each is long enough for a stretch.
fn gaps_in(floor: Floor, band: Band) -> List<Gap> {
  free = free_spans(floor, band)
  var gaps = List<Gap>()
  for group in Group.all {
    if floor.borders[Int(group)].is_empty() { continue }
    var cuts = floor.borders[Int(group)].filter_map(border => border.shadow(band))
    for zone in floor.zones {
      if Int(zone.group) < Int(group) { cuts.append(band.edge_shadows(zone.outline)) }
    }

    shortest = floor.sizes.fewest_places * floor.sizes.width_for(group)
    for span in free.flat_map(whole => spans.between(whole, cuts)) {
      if span.length() >= shortest
          and group_at(floor, Point(span.middle(), band.middle())) == group {
        gaps.push(Gap { group, span })
      }
    }
  }

  gaps.sorted_by(gap => gap.span.from)
}

fn free_spans(floor: Floor, band: Band) -> List<Span> {
  var cuts = band.edge_shadows(floor.outline)
  cuts.append(floor.lanes.filter_map(lane => band.shape_shadow(lane.shape)))
  cuts.append(floor.obstacles.filter_map(obstacle => band.shape_shadow(obstacle)))
  spans.between(spans.everywhere, cuts)
    .filter(span => floor.outline.encloses(Point(span.middle(), band.middle())))
}

// The point may be in a crack between two areas, so this looks a little way round it.
fn group_at(floor: Floor, point: Point) -> Group? {
  patch = patch_at(point)
  for zone in floor.zones {
    if patch.overlaps(zone.outline.bounds) and zone.outline.placement(patch) != :outside {
      return zone.group
    }
  }

  none
}

fn crossings_in(floor: Floor, band: Band) -> List<Crossing> {
  middle = line_at(band.middle())

  // A lane that gets this far in takes enough of a deep row's depth to walk into.
  core = Band { front: band.front + clear_width, back: band.back - clear_width }
  var crossings = List<Crossing>()
  for index, lane in floor.lanes {
    if middle.shape_shadow(lane.shape) is some(span) {
      crossings.push(Crossing { lane: index, span, is_at_middle: true })
    } else if core.front < core.back and core.shape_shadow(lane.shape) is some(span) {
      crossings.push(Crossing { lane: index, span, is_at_middle: false })
    }
  }

  crossings
}

fn line_at(y: Coordinate) -> Band { Band { front: y, back: y + 1 } }

// The shortest ways out from the end of a gap, through any lane that crosses the empty part of the
// row. Those that slant into an exit's landing, with its wall in the way of the row's middle, go in
// `by_posts` instead.
fn ways_across(
  floor: Floor,
  ways: Walkways,
  crossings: [Crossing],
  empty: Span,
  band: Band,
  end: Coordinate,
  edit by_posts: Found,
) -> Found {
  start = Point(end, band.middle())
  var best: Found = []
  for crossing in crossings {
    (lane, span) = (crossing.lane, crossing.span)
    if not empty.from <= span.middle() <= empty.to { continue }
    entry = entry_to(span, start, min(span.length(), floor.lanes[lane].width) / 2)
    leg = Segment(start, entry)
    by_middle = if crossing.is_at_middle { ways.join(floor, lane, entry, leg.length()) } else { [] }
    if not by_middle.is_empty() and has_room_to_walk(floor, leg, :straight_on) {
      keep_shorter(edit best, still_open(floor, ways, by_middle, leg))
      continue
    }

    through = Segment(Point(span.from, start.y), Point(span.to, start.y))
    if not ways.has_walk_near(floor, lane, through) { continue }
    at_side = ways_at_side(floor, ways, lane, band, end)
    is_by_wall = is_in_the_way(floor.walls, leg)
    approach = Approach { lane, band, end, is_by_wall }
    others = ways_on_other_lines(floor, ways, approach, at_side)
    keep_shorter(edit best, at_side)
    if is_by_wall and floor.exits.any(exit => exit.lane == lane) {
      keep_shorter(edit by_posts, others)
    } else {
      keep_shorter(edit best, others)
    }
  }

  best
}

// The ways that are left for someone who has come along this leg, which may go through an exit.
fn still_open(floor: Floor, ways: Walkways, take found: Found, leg: Segment) -> Found {
  if not ways.leads_out(leg) { return found }
  found.map(it => if it is some(way) and ways.has_left_before(floor, way, leg) { none } else { it })
}

fn beats(way: Joining, best: Found) -> Bool {
  best.is_empty() or way.length < (best[way.goal]?.length else F64.infinity())
}

fn has_shorter(found: Found, best: Found) -> Bool {
  found.any(it => it is some(way) and beats(way, best))
}

fn keep_shorter(edit best: Found, take found: Found) {
  if best.is_empty() {
    if has_shorter(found, best) { best = found }
    return
  }

  for it in take found {
    if it is some(way) and beats(way, best) { best[way.goal] = way }
  }
}

// The point that's this far into a lane, for someone who comes along the row from `start`.
fn entry_to(lane: Span, start: Point, depth: Int) -> Point {
  Point(if start.x <= lane.from { lane.from + depth } else { lane.to - depth }, start.y)
}

// Something is between the row and the middle of the lane, so this turns as soon as it's inside.
fn ways_at_side(floor: Floor, ways: Walkways, lane: Size, band: Band, end: Coordinate) -> Found {
  var found = ways_along(floor, ways, lane, band, Point(end, band.middle()))
  if is_complete(found) { return found }

  // The two sides of a barrier may lead to different exits.
  for y in lines_past_obstacles(floor, floor.lanes[lane], band, end) {
    keep_shorter(edit found, ways_along(floor, ways, lane, band, Point(end, y)))
    if is_complete(found) { break }
  }

  found
}

fn is_complete(found: Found) -> Bool { not found.is_empty() and found.all(way => way is not none) }

fn ways_along(floor: Floor, ways: Walkways, lane: Size, band: Band, start: Point) -> Found {
  span = line_at(start.y).shape_shadow(floor.lanes[lane].shape) else return []
  deepest = min(span.length() / 2, floor.lanes[lane].width)

  // They may step off their line for an obstacle, though not for a wall. From any line but the
  // row's middle, that could brush the next row's places.
  may_step_aside = start.y == band.middle()
    and not is_in_the_way(floor.walls, Segment(start, entry_to(span, start, deepest)))
  for depth in 0..=deepest by entry_step {
    entry = entry_to(span, start, depth)
    if not has_room_to_walk(floor, Segment(start, entry), :straight_on) { break }
    inside = ways.foothold(floor, lane, entry) else continue
    if inside != entry and not may_step_aside { continue }
    found = ways.join_at_side(floor, lane, entry, inside, start.distance_to(entry))
    return still_open(floor, ways, found, Segment(start, entry))
  }

  []
}

// The lines along the row that just pass in front of or behind something that stands in the lane.
// There are none if the row is obstructed short of the lane, which is left to row_lines.stet.
fn lines_past_obstacles(floor: Floor, lane: Lane, band: Band, end: Coordinate) -> List<Coordinate> {
  taken = band.shape_shadow(lane.shape) else return []
  mouth = Rect { left: taken.from, top: band.front, right: taken.to, bottom: band.back }
  edge = end.clamp(taken.from, taken.to)
  approach = Rect { ..mouth, left: min(end, edge), right: max(end, edge) }
  var lines = List<Coordinate>()
  for obstacle in floor.obstacles {
    if not obstacle.avoids(approach) { return [] }
    if obstacle.avoids(mouth) or not obstacle.overlaps(lane.shape) { continue }
    lines.extend([
      obstacle.outline.bounds.bottom + side_room,
      obstacle.outline.bounds.top - side_room,
    ])
  }

  lines.filter(y => band.front + side_room <= y <= band.back - side_room)
}

// What's left over goes at the closed end, so that the carpets line up along the aisle.
fn fill(
  floor: Floor,
  gap: Gap,
  band: Band,
  take left: Found,
  take right: Found,
  take by_posts: Found,
) -> Run {
  width = floor.sizes.width_for(gap.group)
  (places, spare) = (gap.span.length() / width, gap.span.length() % width)
  margin = if left.is_empty() { spare } else if right.is_empty() { 0 } else { spare / 2 }
  from: Coordinate = gap.span.from + margin
  rect = Rect { left: from, top: band.front, right: from + places * width, bottom: band.back }
  keep_shorter(edit left, right)

  // A way past a door's post seats nobody and moves no carpet, but it may be the nearest. It's
  // measured from the carpet, since all of the spare length may be at its end.
  if not left.is_empty() {
    for edit found in by_posts {
      if edit found is some(way) {
        way.length += F64(if way.from.x <= from { margin } else { spare - margin })
      }
    }

    keep_shorter(edit left, by_posts)
  }

  Run { group: gap.group, rect, gap: gap.span, places, ways: left.filter_map(way => way) }
}
