// Lays the rows at one slide: breaks each at whatever stands in it, and fits whole places into the
// pieces. Their ways out are found by row_ends.stet.
import ../geometry/borders { patch_at }
import ../geometry/plane { Coordinate, Point, Rect, reach }
import ../geometry/spans { Band, Span }
import ./courtyard { Group }
import ./floor { Floor }
import ./row_ends { End, Row, shortest_ways }
import ./walkways { Joining, Walkways }

// A piece of a row that has room for a stretch. It has the shortest way to each goal that it can
// reach, and is cut off if there's none. `gap` is the free floor that it was laid in.
pub data Run { group: Group, rect: Rect, gap: Span, places: Size, ways: List<Joining> }

// The free floor in one row of one group.
data Gap { group: Group, span: Span }

// The first row that could be laid begins `slide` behind the imam's line.
pub fn lay(floor: Floor, ways: Walkways, slide: Int) -> List<Run> {
  (depth, bounds) = (floor.sizes.row_depth, floor.outline.bounds)
  var runs = List<Run>()
  var front = slide + max(0, (bounds.top - slide).ceil_div(depth)) * depth
  while front + depth <= bounds.bottom {
    runs.append(lay_row(floor, ways, Band { front, back: front + depth }))
    front += depth
  }

  runs
}

fn lay_row(floor: Floor, ways: Walkways, band: Band) -> List<Run> {
  gaps = gaps_in(floor, band)
  row = Row.of(floor, ways, band)
  List.filled_by(gaps.size, i => {
    // People leave along their row, and can't get past the next stretch in it.
    span = gaps[i].span
    to_left = Span { from: if i > 0 { gaps[i - 1].span.to } else { -reach }, to: span.from }
    to_right = Span { from: span.to, to: gaps.get(i + 1)?.span.from else reach }
    fill(floor, gaps[i], band, row.end_at(span.from, to_left), row.end_at(span.to, to_right))
  })
}

// These are in order from left to right, and each is long enough for a stretch.
fn gaps_in(floor: Floor, band: Band) -> List<Gap> {
  free = free_spans(floor, band)
  var gaps = List<Gap>()
  for group in Group.all {
    if floor.borders[Int(group)].is_empty() { continue }
    var cuts = floor.borders[Int(group)].filter_map(border => border.shadow(band))
    for zone in floor.zones {
      if Int(zone.group) < Int(group) { cuts.append(band.edge_shadows(zone.outline)) }
    }

    shortest = floor.sizes.fewest_places * floor.sizes.width_for(group)
    for span in free.flat_map(whole => spans.between(whole, cuts)) {
      if span.length() >= shortest
          and group_at(floor, Point(span.middle(), band.middle())) == group {
        gaps.push(Gap { group, span })
      }
    }
  }

  gaps.sorted_by(gap => gap.span.from)
}

fn free_spans(floor: Floor, band: Band) -> List<Span> {
  var cuts = band.edge_shadows(floor.outline)
  cuts.append(floor.lanes.filter_map(lane => band.shape_shadow(lane.shape)))
  cuts.append(floor.obstacles.filter_map(obstacle => band.shape_shadow(obstacle)))
  spans.between(spans.everywhere, cuts)
    .filter(span => floor.outline.encloses(Point(span.middle(), band.middle())))
}

// The point may be in a crack between two areas, so this looks a little way round it.
fn group_at(floor: Floor, point: Point) -> Group? {
  patch = patch_at(point)
  for zone in floor.zones {
    if patch.overlaps(zone.outline.bounds) and zone.outline.placement(patch) != :outside {
      return zone.group
    }
  }

  none
}

// What's left over goes at the closed end, so that the carpets line up along the aisle.
fn fill(floor: Floor, gap: Gap, band: Band, take left: End, take right: End) -> Run {
  width = floor.sizes.width_for(gap.group)
  (places, spare) = (gap.span.length() / width, gap.span.length() % width)
  margin = if not left.is_open() { spare } else if not right.is_open() { 0 } else { spare / 2 }
  from: Coordinate = gap.span.from + margin
  rect = Rect { left: from, top: band.front, right: from + places * width, bottom: band.back }
  ways = shortest_ways(left, right, gap.span, rect)
  Run { group: gap.group, rect, gap: gap.span, places, ways }
}
