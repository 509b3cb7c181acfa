// Dijkstra's search over the stops, which every pass in goals.stet uses. It follows the links by
// itself, and a pass may offer it straight legs as well.
part of walkways

// A square is at least 3 m wide, so no plan has this many in a line.
const squares_across = 10_000

// `next` is the stop to go to, and is none at the exit itself.
data Walk { length: F64, next: Size?, exit: Size }

data Visit { stop: Size, walk: Walk }

fn is_shorter(first: Visit, second: Visit) -> Bool { first.walk.length < second.walk.length }

// Which of two equally short walks a stop gets depends on all that has been waiting, so leaving out
// even a hopeless visit can send a row that's half way between two exits to the other.
data Search {
  ways: read Walkways,
  links: [List<Size>],
  walks: List<Walk?>,
  is_done: List<Bool>,
  waiting: Heap<Visit> = Heap(),
  // The length that a walk has to beat at each stop, if the search is only for shorter ones.
  to_beat: List<F64>? = none,
}

// Searches from all these exits at once. An `earlier` pass's walk only gives way to a shorter one.
fn Search.from_exits(
  ways: Walkways,
  floor: Floor,
  exits: [Exit],
  links: [List<Size>],
  take earlier: List<Walk?>,
) -> Search {
  var search = Search { ways, links, walks: earlier, is_done: List.filled(links.size, false) }
  for index, exit in floor.exits {
    if not exits.has(exit) { continue }
    walk = Walk { length: 0.0, next: none, exit: index }
    search.waiting.push(Visit { stop: ways.starts[exit.lane], walk }, is_shorter)
  }

  search
}

// Carries on from all these walks, to shorten them. A stop that has none is out of reach by now.
fn Search.to_shorten(ways: Walkways, links: [List<Size>], take walks: List<Walk?>) -> Search {
  var waiting = Heap<Visit>()
  for stop, found in walks {
    if found is some(walk) { waiting.push(Visit { stop, walk }, is_shorter) }
  }

  to_beat = walks.map(walk => walk?.length else 0.0)
  Search { ways, links, walks, is_done: List.filled(links.size, false), waiting, to_beat }
}

// Gives its walk to the nearest stop that's left, and follows that stop's links.
fn Search.next(edit self) -> Visit? {
  while @waiting.pop(is_shorter) is some(found) {
    if @is_done[found.stop] { continue }
    @is_done[found.stop] = true
    earlier = Visit { ..found, walk: @walks[found.stop] else found.walk }
    visit = if is_shorter(found, earlier) { found } else { earlier }
    @walks[visit.stop] = visit.walk
    for other in @links[visit.stop] {
      if @ways.can_follow_link(visit, other) { @go_on(visit, other) }
    }

    return visit
  }

  none
}

fn Search.go_on(edit self, visit: Visit, to: Size) {
  length = visit.walk.length + @ways.stops[visit.stop].at.distance_to(@ways.stops[to].at)
  if length >= @length_to_beat(to) { return }
  if edit @to_beat is some(lengths) { lengths[to] = length }
  walk = Walk { length, next: visit.stop, exit: visit.walk.exit }
  @waiting.push(Visit { stop: to, walk }, is_shorter)
}

fn Search.length_to_beat(self, stop: Size) -> F64 {
  if @to_beat is some(lengths) { lengths[stop] } else { F64.infinity() }
}

fn Search.finish(take self) -> List<Walk?> {
  while @next() is not none {}
  take @walks
}

fn Walkways.no_walks(self) -> List<Walk?> { List.filled(@stops.size, none) }

fn Walkways.leg(self, from: Size, to: Size) -> Segment { Segment(@stops[from].at, @stops[to].at) }

// The answers to a slow question, which several goals would ask.
data Answers { known: Map<Int, Bool> = Map() }

fn Answers.ask(edit self, about: Int, work_out: fn() -> Bool) -> Bool {
  if @known.get(about) is some(answer) { return answer }
  answer = work_out()
  @known[about] = answer
  answer
}

// What the passes have found out about each stop, and about the straight leg between each pair.
data Survey { stops: Answers = Answers {}, legs: Answers = Answers {} }

fn Walkways.can_stand_at(self, floor: Floor, stop: Size, edit survey: Survey) -> Bool {
  survey.stops.ask(stop, () => @passages.is_clear_at(floor, @stops[stop].at))
}

fn Walkways.can_go_straight(
  self,
  floor: Floor,
  visit: Visit,
  to: Size,
  edit survey: Survey,
) -> Bool {
  (leg, pair) = (@leg(visit.stop, to), visit.stop * @stops.size + to)
  survey.legs.ask(pair, () => @passages.is_clear(floor, leg))
    and not @leaves_by_another(visit.walk.exit, leg)
}

// Each stop is listed under the square that it's in, and the eight around that. With one exit as
// the goal most stops may be lost, and trying them all from every other would take seconds.
data Squares { side: Int, stops: Map<Int, List<Size>> = Map() }

fn Walkways.by_square(self, stops: [Size], side: F64) -> Squares {
  var squares = Squares { side: courtyard.millimetres(side) }
  for stop in stops {
    middle = squares.number_at(@stops[stop].at)
    for down in -1..=1 {
      for across in -1..=1 {
        squares.stops.get_or_insert(middle + down * squares_across + across, []).push(stop)
      }
    }
  }

  squares
}

fn Squares.number_at(self, point: Point) -> Int {
  point.y.floor_div(@side) * squares_across + point.x.floor_div(@side)
}

// All the stops that are within a square's side of the point, and some that are further.
fn Squares.around(self, point: Point) -> [Size] { @stops.get(@number_at(point)) else return [] }
