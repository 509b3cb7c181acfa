// Shares out the exits among the runs, and shortens or leaves out those that there's no room for.
import ../geometry/plane { Point, Rect, Segment }
import ../geometry/spans { Span }
import ./courtyard { Group, millimetres }
import ./floor { Floor }
import ./rows { Run }
import ./seating { Stretch }
import ./walkways { Joining, Walkways }

// Places are left out if they reach no exit, or only those of other groups, or only full ones.
pub type Fate = seated(Joining) | cut_off | no_exit_for_group | exits_full

// A run, or either part of one that was shortened.
pub data Piece { group: Group, rect: Rect, gap: Span, places: Size, fate: Fate }

// A way out, and how many of a run's places its exit has room for.
data Share { way: Joining, places: Size }

// The runs are in order from front to back and from left to right, and the pieces keep that order.
pub fn share_out(floor: Floor, runs: [Run]) -> List<Piece> {
  // Each place is in one piece, so it's either seated or left out for one reason.
  claim result.sum(piece => piece.places) == runs.sum(run => run.places)

  var room = floor.exits.map(exit => exit.capacity)
  var shares: List<Share?> = List.filled(runs.size, none)
  for group in Group.all {
    for index, run in runs {
      if run.group != group { continue }
      share = best_share(floor, run, room) else continue
      if share.places < floor.sizes.fewest_places { continue }
      if edit room[share.way.exit] is some(left) { left -= share.places }
      shares[index] = share
    }
  }

  var pieces = List<Piece>()
  for index, run in runs { add_pieces(edit pieces, floor, run, shares[index]) }
  pieces
}

// Every exit that has room for the whole run seats the same number, so the nearest of those wins.
fn best_share(floor: Floor, run: Run, room: [Size?]) -> Share? {
  claim (result is none) == every way in run.ways { not is_ticked(way, run, floor) }
  claim if result is some(share) {
    (any way in run.ways { identical(way, share.way) })
      and is_ticked(share.way, run, floor)
      and share.places == seats(share.way, run, room)
  }

  claim if result is some(share) {
    every other in run.ways {
      if is_ticked(other, run, floor) { is_as_good(share.way, other, run, room) }
    }
  }

  var best: Share? = none
  for way in run.ways {
    if not floor.exits[way.exit].ticks.has(run.group) { continue }
    places = min(run.places, room[way.exit] else run.places)
    if best is some(other) and not is_better(places, way, other) { continue }
    best = Share { way, places }
  }

  best
}

spec fn is_ticked(way: Joining, run: Run, floor: Floor) -> Bool {
  floor.exits[way.exit].ticks.has(run.group)
}

spec fn seats(way: Joining, run: Run, room: [Size?]) -> Int {
  if room[way.exit] is some(left) and left < run.places { left } else { run.places }
}

// It seats more, or as many and is nearer, or is as near too and its door's number is no higher.
spec fn is_as_good(way: Joining, other: Joining, run: Run, room: [Size?]) -> Bool {
  (mine, theirs) = (seats(way, run, room), seats(other, run, room))
  (walk, other_walk) = (millimetres(way.length), millimetres(other.length))
  mine > theirs
    or (mine == theirs and (walk < other_walk or (walk == other_walk and way.exit <= other.exit)))
}

// Two walks are equally long if they're the same to the millimetre.
fn is_better(places: Int, way: Joining, other: Share) -> Bool {
  if places != other.places { return places > other.places }
  (length, other_length) = (millimetres(way.length), millimetres(other.way.length))
  if length != other_length { length < other_length } else { way.exit < other.way.exit }
}

fn add_pieces(edit pieces: List<Piece>, floor: Floor, run: Run, given: Share?) {
  fate = if given is some(share) { Fate.seated(share.way) } else { why_left_out(floor, run) }
  whole = Piece { group: run.group, rect: run.rect, gap: run.gap, places: run.places, fate }
  share = given else return pieces.push(whole)
  if share.places == run.places { return pieces.push(whole) }

  // The end that people leave by stays where it is.
  (rect, length) = (run.rect, share.places * floor.sizes.width_for(run.group))
  (kept, rest) = if is_to_the_left(share.way, rect) {
    (Rect { ..rect, right: rect.left + length }, Rect { ..rect, left: rect.left + length })
  } else {
    (Rect { ..rect, left: rect.right - length }, Rect { ..rect, right: rect.right - length })
  }

  pieces.push(Piece { ..whole, rect: kept, places: share.places })
  pieces.push(Piece { ..whole, rect: rest, places: run.places - share.places, fate: :exits_full })
}

fn why_left_out(floor: Floor, run: Run) -> Fate {
  if run.ways.is_empty() { return :cut_off }
  has_its_exit = run.ways.any(way => floor.exits[way.exit].ticks.has(run.group))
  if has_its_exit { :exits_full } else { :no_exit_for_group }
}

fn is_to_the_left(way: Joining, rect: Rect) -> Bool { way.from.x <= rect.left }

pub fn Piece.is_turned_away(self) -> Bool { @fate is :no_exit_for_group | :exits_full }

pub fn Piece.stretch(self, ways: Walkways) -> Stretch? {
  claim if result is some(stretch) {
    @fate is :seated(given)
      and (stretch.places, stretch.group, stretch.rect, stretch.exit)
        == (@places, @group, @rect, given.exit)
  } else {
    @fate is not :seated(_)
  }

  :seated(way) = @fate else return none
  start = Point(if is_to_the_left(way, @rect) { @rect.left } else { @rect.right }, way.from.y)
  turns = [start] + ways.turns(way)
  way_out = List.filled_by(turns.size - 1, i => Segment(turns[i], turns[i + 1]))
  Stretch { group: @group, rect: @rect, places: @places, way_out, exit: way.exit }
}

pub spec fn places_with_a_way(pieces: [Piece]) -> Int {
  pieces.sum(piece => if piece.fate is :seated(_) { piece.places } else { 0 })
}

pub fn usable_places(pieces: [Piece]) -> Int {
  claim result == places_with_a_way(pieces)

  pieces.sum(piece => if piece.fate is :seated(_) { piece.places } else { 0 })
}

pub spec fn places_with_a_way_for(group: Group, pieces: [Piece]) -> Int {
  pieces.sum(piece => if piece.fate is :seated(_) and piece.group == group {
    piece.places
  } else {
    0
  })
}

pub fn usable_places_for(group: Group, pieces: [Piece]) -> Int {
  claim result == places_with_a_way_for(group, pieces)

  pieces.sum(piece => if piece.fate is :seated(_) and piece.group == group {
    piece.places
  } else {
    0
  })
}
