// Searches the stops for the walks to the nearest exit, and if the exits are shared out, to each
// exit by itself.
part of walkways

// A threshold is this far outside its doorway, so that rounding can't put the exit beyond it.
const threshold_gap = 10

// A square is at least 3 m wide, so no plan has this many in a line.
const squares_across = 10_000

// `next` is the stop to go to, and is none at the exit itself.
data Walk { length: F64, next: Size?, exit: Size }

// The walk from each stop to the nearest of some exits. `walks` lead to open ones. The middles of
// the aisles may also lead past whatever blocks another.
data Goal { walks: List<Walk?> = [], walks_to_blocked: List<Walk?> = [] }

fn Goal.is_reached_from(self, stop: Size) -> Bool {
  @walks[stop] is not none or @walks_to_blocked[stop] is not none
}

fn Goal.shortest_walk(self, stop: Size) -> Walk? {
  to_blocked = @walks_to_blocked[stop] else return @walks[stop]
  if @walks[stop] is some(walk) and walk.length < to_blocked.length { walk } else { to_blocked }
}

fn Goal.next_toward(self, stop: Size, exit: Size) -> Size? {
  if @walks[stop]?.exit == exit { @walks[stop]?.next } else { @walks_to_blocked[stop]?.next }
}

// The answers to a slow question, which several goals would ask.
data Answers { known: Map<Int, Bool> = Map() }

fn Answers.ask(edit self, about: Int, work_out: fn() -> Bool) -> Bool {
  if @known.get(about) is some(answer) { return answer }
  answer = work_out()
  @known[about] = answer
  answer
}

// What the searches have found out about each stop, and each pair of them.
data Survey { has_room: Answers = Answers {}, is_clear: Answers = Answers {} }

// `middles` has the links along the middles of the lanes, and `links` has them all.
fn Walkways.find_goals(edit self, floor: Floor, middles: [List<Size>], links: [List<Size>]) {
  // An exit is open if someone can come in down the middle of its landing.
  by_middles = @walks_by_middles(floor.exits, floor, middles)
  @open_exits = floor.exits.filter(exit => {
    by_middles[@starts[exit.lane]..@starts[exit.lane + 1]].all(walk => walk is not none)
  })

  var survey = Survey {}
  @any_exit = @goal(floor.exits, by_middles, floor, links, edit survey)
  if not floor.shares_exits() {
    @goals = @with_shortcuts([@any_exit], floor, links, edit survey)
    return
  }

  @thresholds = floor.exits.map(exit => threshold(floor.lanes[exit.lane]))
  for from, onward in links {
    @stops[from].has_link_out = onward.any(to => @leads_out(@leg(from, to)))
  }

  goals = floor.exits.map(exit => {
    @goal([exit], @walks_by_middles([exit], floor, middles), floor, links, edit survey)
  })

  @goals = @with_shortcuts(goals, floor, links, edit survey)
}

fn threshold(landing: Lane) -> Convex {
  (inward, half) = (landing.line.angle(), F64(landing.width) / 2.0)
  middle = landing.line.from.toward(inward, -F64(threshold_gap))
  ends = [half, -half].map(offset => middle.toward(inward + quarter_turn, offset))
  Convex.line(Segment(ends[0], ends[1]))
}

// Someone who's heading for one exit mustn't go out by another, except where the two overlap.
fn Walkways.leaves_by_another(self, exit: Size, leg: Segment) -> Bool {
  if not @leads_out(leg) { return false }
  own = @thresholds[exit]
  not own.outline.meets(leg) or @thresholds.any(other => {
    other.outline.meets(leg) and not any_comes_near([other], own.outline.edges[0], threshold_gap)
  })
}

// The same for the leg along a row. It may step over a threshold and back, to a stop on this side.
pub fn Walkways.has_left_before(self, floor: Floor, way: Joining, leg: Segment) -> Bool {
  @leaves_by_another(way.exit, leg) and floor.outline.meets(Segment(leg.from, @stops[way.stop].at))
}

pub fn Walkways.leads_out(self, leg: Segment) -> Bool {
  @thresholds.any(it => it.outline.meets(leg))
}

fn Walkways.leg(self, from: Size, to: Size) -> Segment { Segment(@stops[from].at, @stops[to].at) }

fn Walkways.walks_by_middles(
  self,
  exits: [Exit],
  floor: Floor,
  middles: [List<Size>],
) -> List<Walk?> {
  var walks: List<Walk?> = List.filled(@stops.size, none)
  starts = exits.filter(exit => has_room_to_stand(floor, exit.at, :straight_on))
  var unused = Survey {}
  @walk_in_from(starts, floor, middles, [], edit unused, edit walks)
  walks
}

fn Walkways.goal(
  self,
  exits: [Exit],
  by_middles: [Walk?],
  floor: Floor,
  links: [List<Size>],
  edit survey: Survey,
) -> Goal {
  // Detours are only made to open exits.
  open = exits.filter(exit => @is_open(exit))
  is_open = floor.exits.map(exit => open.has(exit))
  var goal = Goal { walks: by_middles, walks_to_blocked: List.filled(@stops.size, none) }
  for stop, found in by_middles {
    if found is some(walk) and not is_open[walk.exit] {
      goal.walks_to_blocked[stop] = goal.walks[stop].take()
    }
  }

  @walk_in_from(open, floor, links, [], edit survey, edit goal.walks)

  // Going straight to any stop in sight finds every other passage. Here it's kept for the stops
  // that are left, since it's slow, and would take walks off the middle for no need.
  var lost = List<Size>()
  for index, stop in @stops {
    if goal.walks[index] is none
        and survey.has_room.ask(index, () => @passages.is_clear_at(floor, stop.at)) {
      lost.push(index)
    }
  }

  if not lost.is_empty() {
    @walk_in_from(open, floor, links, lost, edit survey, edit goal.walks)
  }

  goal
}

data Visit { stop: Size, walk: Walk }

fn is_shorter(first: Visit, second: Visit) -> Bool { first.walk.length < second.walk.length }

// This is Dijkstra's search, from all these exits at once. Besides its links, a stop leads to any
// of the `lost` ones that's in sight.
fn Walkways.walk_in_from(
  self,
  exits: [Exit],
  floor: Floor,
  links: [List<Size>],
  lost: [Size],
  edit survey: Survey,
  edit walks: List<Walk?>,
) {
  var waiting = Heap<Visit>(), is_done = List.filled(@stops.size, false)
  for index, exit in floor.exits {
    if not exits.has(exit) { continue }
    walk = Walk { length: 0.0, next: none, exit: index }
    waiting.push(Visit { stop: @starts[exit.lane], walk }, is_shorter)
  }

  longest = longest_leg(floor)
  lost_near = @by_square(lost, longest)
  while waiting.pop(is_shorter) is some(found) {
    if is_done[found.stop] { continue }
    is_done[found.stop] = true

    // An earlier search's walk only gives way to a shorter one.
    earlier = Visit { ..found, walk: walks[found.stop] else found.walk }
    visit = if is_shorter(found, earlier) { found } else { earlier }
    walks[visit.stop] = visit.walk
    for other in links[visit.stop] {
      if @can_follow_link(visit, other) { waiting.push(@onward(visit, other), is_shorter) }
    }

    from = @stops[visit.stop].at
    nearby = lost_near.get(square_at(from, longest)) else continue
    for other in nearby {
      if is_done[other] or from.distance_to(@stops[other].at) > longest { continue }
      if @can_go_straight(floor, visit, other, edit survey) {
        waiting.push(@onward(visit, other), is_shorter)
      }
    }
  }
}

fn Walkways.can_follow_link(self, visit: Visit, to: Size) -> Bool {
  not @stops[visit.stop].has_link_out
    or not @leaves_by_another(visit.walk.exit, @leg(visit.stop, to))
}

fn Walkways.can_go_straight(
  self,
  floor: Floor,
  visit: Visit,
  to: Size,
  edit survey: Survey,
) -> Bool {
  (leg, pair) = (@leg(visit.stop, to), visit.stop * @stops.size + to)
  survey.is_clear.ask(pair, () => @passages.is_clear(floor, leg))
    and not @leaves_by_another(visit.walk.exit, leg)
}

// Lists each stop under the square that it's in, and the eight around that. With one exit as the
// goal most stops may be lost, and trying them all from every other would take seconds.
fn Walkways.by_square(self, stops: [Size], side: F64) -> Map<Int, List<Size>> {
  var squares = Map<Int, List<Size>>()
  for stop in stops {
    middle = square_at(@stops[stop].at, side)
    for down in -1..=1 {
      for across in -1..=1 {
        squares.get_or_insert(middle + down * squares_across + across, []).push(stop)
      }
    }
  }

  squares
}

fn square_at(point: Point, side: F64) -> Int {
  length = courtyard.millimetres(side)
  point.y.floor_div(length) * squares_across + point.x.floor_div(length)
}

fn Walkways.onward(self, visit: Visit, to: Size) -> Visit {
  length = visit.walk.length + @stops[visit.stop].at.distance_to(@stops[to].at)
  Visit { stop: to, walk: Walk { length, next: visit.stop, exit: visit.walk.exit } }
}
