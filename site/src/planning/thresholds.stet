// Once the exits are shared out, nobody may go out by one to reach another. Until then there are no
// thresholds, so nothing here stands in anyone's way.
part of walkways

// A threshold is this far outside its doorway, so that rounding can't put the exit beyond it.
const threshold_gap = 10

fn Walkways.add_thresholds(edit self, floor: Floor, links: [List<Size>]) {
  @thresholds = floor.exits.map(exit => threshold(floor.lanes[exit.lane]))
  for from, onward in links {
    @stops[from].has_link_out = onward.any(to => @leads_out(@leg(from, to)))
  }
}

fn threshold(landing: Lane) -> Convex {
  (inward, half) = (landing.line.angle(), F64(landing.width) / 2.0)
  middle = landing.line.from.toward(inward, -F64(threshold_gap))
  ends = [half, -half].map(offset => middle.toward(inward + quarter_turn, offset))
  Convex.line(Segment(ends[0], ends[1]))
}

// Someone who's heading for one exit mustn't go out by another, except where the two overlap.
fn Walkways.leaves_by_another(self, exit: Size, leg: Segment) -> Bool {
  if not @leads_out(leg) { return false }
  own = @thresholds[exit]
  not own.outline.meets(leg) or @thresholds.any(other => {
    other.outline.meets(leg) and not any_comes_near([other], own.outline.edges[0], threshold_gap)
  })
}

// The same for the leg along a row. It may step over a threshold and back, to a stop on this side.
pub fn Walkways.has_left_before(self, floor: Floor, way: Joining, leg: Segment) -> Bool {
  @leaves_by_another(way.exit, leg) and floor.outline.meets(Segment(leg.from, @stops[way.stop].at))
}

pub fn Walkways.leads_out(self, leg: Segment) -> Bool {
  @thresholds.any(it => it.outline.meets(leg))
}

fn Walkways.can_follow_link(self, visit: Visit, to: Size) -> Bool {
  not @stops[visit.stop].has_link_out
    or not @leaves_by_another(visit.walk.exit, @leg(visit.stop, to))
}
