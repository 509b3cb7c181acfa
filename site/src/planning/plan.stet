// Turns a drawing into a plan, by sliding the rows to where they hold the most.
import ../geometry/plane { Point, Rect }
import ./courtyard { Courtyard, Group }
import ./floor { Floor }
import ./rounding
import ./rows
import ./seating { Seating, Stretch, places_in, places_of }
import ./sharing { Piece, places_with_a_way, places_with_a_way_for }
import ./walkways { Walkways }

// The rows are tried at every centimetre, which is as finely as anyone marks them out.
pub const slide_step = 10

pub data Plan {
  seating: Seating,
  ways: Walkways,
  slide: Int,
  // These would have been stretches, if they had a way out.
  cut_off: List<Piece>,
  // These have a way out, but no exit that takes them.
  turned_away: List<Piece>,
  // How many stretches were proposed that broke a rule. Only a bug can make this more than 0.
  refused: Int,
}

pub fn Plan.at(yard: Courtyard, slide: Int) -> Plan {
  claim result.seating.floor == Floor.of(yard) and result.slide == slide

  // It seats as many as were counted for this slide, or else it says that some were refused.
  claim if proposals(yard, slide) returns pieces {
    seated = places_in(result.seating.stretches)
    seated <= places_with_a_way(pieces)
      and (result.refused > 0 or seated == places_with_a_way(pieces))
  }

  claim if proposals(yard, slide) returns pieces {
    result.refused > 0 or seats_each_group(result.seating.stretches, pieces)
  }

  // Each carpet is as it was shared out, but for where it lies in its row.
  claim if proposals(yard, slide) returns pieces {
    result.refused > 0 or terms_of(result.seating.stretches) == terms_given(pieces)
  }

  claim if proposals(yard, slide) returns pieces {
    leaves_out(result.cut_off, result.turned_away, pieces)
  }

  floor = Floor.of(yard)
  ways = Walkways.of(floor)
  var seating = Seating(floor), cut_off = List<Piece>(), turned_away = List<Piece>(), refused = 0
  pieces = pieces_at(floor, ways, slide)
  for at, piece in pieces {
    invariant places_in(seating.stretches) <= places_with_a_way(pieces[..at])
    invariant refused > 0 or places_in(seating.stretches) == places_with_a_way(pieces[..at])
    invariant refused > 0 or seats_each_group(seating.stretches, pieces[..at])
    invariant refused > 0 or terms_of(seating.stretches) == terms_given(pieces[..at])
    invariant leaves_out(cut_off, turned_away, pieces[..at])

    placed = if yard.starts_on_marks { rounding.on_a_mark(floor, piece) } else { piece }
    if placed.stretch(ways) is some(stretch) {
      if not seating.admit(stretch) { refused += 1 }
    } else if piece.is_turned_away() {
      turned_away.push(piece)
    } else {
      cut_off.push(piece)
    }
  }

  Plan { seating, ways, slide, cut_off, turned_away, refused }
}

spec fn seats_each_group(stretches: [Stretch], pieces: [Piece]) -> Bool {
  places_of(:chairs, stretches) == places_with_a_way_for(:chairs, pieces)
    and places_of(:women, stretches) == places_with_a_way_for(:women, pieces)
    and places_of(:men, stretches) == places_with_a_way_for(:men, pieces)
}

// What a carpet has been given, wherever it lies in its row.
spec data Terms { group: Group, places: Int, length: Int, behind: Int, exit: Int }

spec fn terms(group: Group, places: Int, rect: Rect, exit: Int) -> Terms {
  Terms { group, places, length: rect.right - rect.left, behind: rect.top, exit }
}

spec fn terms_of(stretches: [Stretch]) -> [Terms] {
  stretches.map(it => terms(it.group, it.places, it.rect, it.exit))
}

spec fn terms_given(pieces: [Piece]) -> [Terms] {
  pieces.flat_map(it => if it.fate is :seated(way) {
    [terms(it.group, it.places, it.rect, way.exit)]
  } else {
    []
  })
}

spec fn leaves_out(cut_off: [Piece], turned_away: [Piece], pieces: [Piece]) -> Bool {
  identical(cut_off, pieces.filter(it => it.fate is :cut_off))
    and identical(turned_away, pieces.filter(it => it.is_turned_away()))
}

// What the search proposes at one slide.
pub fn proposals(yard: Courtyard, slide: Int) -> List<Piece> {
  floor = Floor.of(yard)
  pieces_at(floor, Walkways.of(floor), slide)
}

pub fn pieces_at(floor: Floor, ways: Walkways, slide: Int) -> List<Piece> {
  sharing.share_out(floor, rows.lay(floor, ways, slide))
}

pub fn Plan.cut_off_places(self) -> Int { @cut_off.sum(piece => piece.places) }

pub fn Plan.places_with_no_exit_for(self, group: Group) -> Int {
  @turned_away.sum(it => if it.fate is :no_exit_for_group and it.group == group {
    it.places
  } else {
    0
  })
}

pub fn Plan.places_with_full_exits(self) -> Int {
  @turned_away.sum(it => if it.fate is :exits_full { it.places } else { 0 })
}

// The stretch that's at a point of the drawing.
pub fn Plan.stretch_at(self, point: Point) -> Stretch? {
  in_view = @seating.floor.frame.from_plan(point)
  @seating.stretches.first_where(stretch => stretch.rect.covers(in_view))
}

// The places that one slide holds, and the groups that have some there which no exit takes.
pub data Count { total: Int, chairs: Int, women: Int, men: Int, turned_away: List<Group> }

pub fn Count.of(self, group: Group) -> Int {
  match group {
    :chairs => @chairs
    :women => @women
    :men => @men
  }
}

fn count_of(pieces: [Piece]) -> Count {
  claim is_count_of(result, pieces)

  Count {
    total: sharing.usable_places(pieces),
    chairs: sharing.usable_places_for(:chairs, pieces),
    women: sharing.usable_places_for(:women, pieces),
    men: sharing.usable_places_for(:men, pieces),
    turned_away: Group.all.filter(
      group => pieces.any(it => it.group == group and it.is_turned_away())
    ),
  }
}

spec fn is_count_of(count: Count, pieces: [Piece]) -> Bool {
  count.total == places_with_a_way(pieces)
    and every group: Group { count.of(group) == places_with_a_way_for(group, pieces) }
}

// The number of places at each slide. Sliding by a whole row would only lose the front one.
pub fn places_by_slide(yard: Courtyard) -> List<Count> {
  claim (result.size - 1) * slide_step < yard.sizes.row_depth <= result.size * slide_step
  claim every step, count in result {
    if proposals(yard, step * slide_step) returns pieces { is_count_of(count, pieces) }
  }

  floor = Floor.of(yard)
  ways = Walkways.of(floor)
  steps = floor.sizes.row_depth.ceil_div(slide_step)
  List.filled_by(steps, step => count_of(pieces_at(floor, ways, step * slide_step)))
}

pub fn totals(counts: [Count]) -> List<Int> { counts.map(count => count.total) }

// The position of the highest count. Of equal ones, it's the one that's nearest to the imam.
pub fn best_step(counts: [Int]) -> Size {
  require counts.size > 0
  claim result < counts.size
  claim every count in counts { count <= counts[result] }
  claim every earlier in 0..result { counts[earlier] < counts[result] }

  var best = 0
  for step, count in counts {
    if count > counts[best] { best = step }
  }

  best
}

// The same, of the slides that give the group any places.
pub fn best_step_for(group: Group, counts: [Count]) -> Size? {
  claim (result is none) == every count in counts { count.of(group) <= 0 }
  claim if result is some(best) { is_best_for(group, best, counts) }

  var best: Size? = none
  for step, count in counts {
    if count.of(group) <= 0 { continue }
    if best is some(it) and counts[it].total >= count.total { continue }
    best = step
  }

  best
}

spec fn is_best_for(group: Group, best: Size, counts: [Count]) -> Bool {
  best < counts.size and counts[best].of(group) > 0 and every step, count in counts {
    count.of(group) <= 0
      or count.total < counts[best].total
      or (count.total == counts[best].total and step >= best)
  }
}

// The slide that the organizer chose, or else the best.
pub fn slide_for(yard: Courtyard, counts: [Int]) -> Int {
  claim result % slide_step == 0 and 0 <= result / slide_step < counts.size
  claim every step in 0..counts.size {
    if yard.slide == step * slide_step { result == yard.slide }
  }

  claim if yard.slide is none {
    (every count in counts { count <= counts[result / slide_step] })
      and every nearer in 0..result / slide_step { counts[nearer] < counts[result / slide_step] }
  }

  chosen = yard.slide else return best_step(counts) * slide_step
  (chosen / slide_step).clamp(0, counts.size - 1) * slide_step
}

// The page keeps the counts from one change to the next, for as long as the ground is the same.
pub fn Plan.with_counts(yard: Courtyard, counts: [Count]) -> Plan {
  Plan.at(yard, slide_for(yard, totals(counts)))
}

pub fn Plan.of(yard: Courtyard) -> Plan { Plan.with_counts(yard, places_by_slide(yard.ground())) }

// No other slide would show a higher total, unless the page says that it refused a stretch.
pub proof fn no_slide_seats_more(yard: Courtyard, step: Int) {
  require yard.slide is none and 0 <= step * slide_step < yard.sizes.row_depth
  claim if Plan.of(yard) returns chosen and Plan.at(yard, step * slide_step) returns other {
    chosen.refused > 0 or places_in(other.seating.stretches) <= places_in(chosen.seating.stretches)
  }

  // The slides are counted on the ground, which has the same floor and the same exits.
  ground_has_the_same_floor(yard)
}

// The count that's given for the slide in use is the total that's shown, with the same proviso.
pub proof fn count_is_the_total(yard: Courtyard) {
  claim if places_by_slide(yard.ground()) returns counts
      and Plan.with_counts(yard, counts) returns plan {
    plan.refused > 0 or places_in(plan.seating.stretches) == counts[plan.slide / slide_step].total
  }
}

// Choosing a slide by hand seats as many of each group as were counted for it, with the same
// proviso.
pub proof fn count_is_what_a_slide_gives(yard: Courtyard, step: Size, group: Group) {
  require yard.slide == step * slide_step
  claim if places_by_slide(yard.ground()) returns counts
      and step < counts.size
      and Plan.with_counts(yard, counts) returns plan {
    plan.slide == yard.slide
      and (plan.refused > 0 or places_of(group, plan.seating.stretches) == counts[step].of(group))
  }
}

// Starting carpets on marks changes no slide, and no floor that's left out. With the same proviso,
// it changes no count, and no carpet's length, row or exit.
pub proof fn marks_only_move_carpets(yard: Courtyard) {
  claim if Plan.of(Courtyard { ..yard, starts_on_marks: true }) returns on
      and Plan.of(Courtyard { ..yard, starts_on_marks: false }) returns off {
    on.slide == off.slide
      and identical(on.cut_off, off.cut_off)
      and identical(on.turned_away, off.turned_away)
      and (on.refused > 0
        or off.refused > 0
        or terms_of(on.seating.stretches) == terms_of(off.seating.stretches))
  }
}

proof fn ground_has_the_same_floor(yard: Courtyard) {
  claim if Floor.of(yard) returns floor { Floor.of(yard.ground()) == floor }
}
