// Turns a drawing into a plan, by sliding the rows to where they hold the most.
import ../geometry/plane { Point }
import ./courtyard { Courtyard }
import ./floor { Floor }
import ./rows { Run, places_with_a_way }
import ./seating { Seating, Stretch, places_in }
import ./walkways { Walkways }

// The rows are tried at every centimetre, which is as finely as anyone marks them out.
pub const slide_step = 10

pub data Plan {
  seating: Seating,
  ways: Walkways,
  slide: Int,
  // These would have been stretches, if they had a way out.
  cut_off: List<Run>,
  // How many stretches were proposed that broke a rule. Only a bug can make this more than 0.
  refused: Int,
}

pub fn Plan.at(yard: Courtyard, slide: Int) -> Plan {
  claim result.seating.floor == Floor.of(yard) and result.slide == slide

  // It seats as many as were counted for this slide, or else it says that some were refused.
  claim if proposals(yard, slide) returns runs {
    seated = places_in(result.seating.stretches)
    seated <= places_with_a_way(runs) and (result.refused > 0 or seated == places_with_a_way(runs))
  }

  floor = Floor.of(yard)
  ways = Walkways.of(floor)
  var seating = Seating(floor), cut_off = List<Run>(), refused = 0
  runs = rows.lay(floor, ways, slide)
  for at, run in runs {
    invariant places_in(seating.stretches) <= places_with_a_way(runs[..at])
    invariant refused > 0 or places_in(seating.stretches) == places_with_a_way(runs[..at])

    if run.stretch(ways) is some(stretch) {
      if not seating.admit(stretch) { refused += 1 }
    } else {
      cut_off.push(run)
    }
  }

  Plan { seating, ways, slide, cut_off, refused }
}

// What the search proposes at one slide.
pub fn proposals(yard: Courtyard, slide: Int) -> List<Run> {
  floor = Floor.of(yard)
  rows.lay(floor, Walkways.of(floor), slide)
}

pub fn Plan.cut_off_places(self) -> Int { @cut_off.sum(run => run.places) }

// The stretch that's at a point of the drawing.
pub fn Plan.stretch_at(self, point: Point) -> Stretch? {
  in_view = @seating.floor.frame.from_plan(point)
  @seating.stretches.first_where(stretch => stretch.rect.covers(in_view))
}

// The number of places at each slide. Sliding by a whole row would only lose the front one.
pub fn places_by_slide(yard: Courtyard) -> List<Int> {
  claim (result.size - 1) * slide_step < yard.sizes.row_depth <= result.size * slide_step
  claim every step, count in result {
    if proposals(yard, step * slide_step) returns runs { count == places_with_a_way(runs) }
  }

  floor = Floor.of(yard)
  ways = Walkways.of(floor)
  steps = floor.sizes.row_depth.ceil_div(slide_step)
  List.filled_by(steps, step => rows.usable_places(rows.lay(floor, ways, step * slide_step)))
}

// The position of the highest count. Of equal ones, it's the one that's nearest to the imam.
pub fn best_step(counts: [Int]) -> Size {
  require counts.size > 0
  claim result < counts.size
  claim every count in counts { count <= counts[result] }
  claim every earlier in 0..result { counts[earlier] < counts[result] }

  var best = 0
  for step, count in counts {
    if count > counts[best] { best = step }
  }

  best
}

// The slide that the organizer chose, or else the best.
pub fn slide_for(yard: Courtyard, counts: [Int]) -> Int {
  claim result % slide_step == 0 and 0 <= result / slide_step < counts.size
  claim every step in 0..counts.size {
    if yard.slide == step * slide_step { result == yard.slide }
  }

  claim if yard.slide is none {
    (every count in counts { count <= counts[result / slide_step] })
      and every nearer in 0..result / slide_step { counts[nearer] < counts[result / slide_step] }
  }

  chosen = yard.slide else return best_step(counts) * slide_step
  (chosen / slide_step).clamp(0, counts.size - 1) * slide_step
}

// The page keeps the counts from one change to the next, for as long as the ground is the same.
pub fn Plan.with_counts(yard: Courtyard, counts: [Int]) -> Plan {
  Plan.at(yard, slide_for(yard, counts))
}

pub fn Plan.of(yard: Courtyard) -> Plan { Plan.with_counts(yard, places_by_slide(yard.ground())) }

// No other slide would show a higher total, unless the page says that it refused a stretch.
pub proof fn no_slide_seats_more(yard: Courtyard, step: Int) {
  require yard.slide is none and 0 <= step * slide_step < yard.sizes.row_depth
  claim if Plan.of(yard) returns chosen and Plan.at(yard, step * slide_step) returns other {
    chosen.refused > 0 or places_in(other.seating.stretches) <= places_in(chosen.seating.stretches)
  }

  ground_has_the_same_floor(yard)
}

// The count that's given for the slide in use is the total that's shown, with the same proviso.
pub proof fn count_is_the_total(yard: Courtyard) {
  claim if places_by_slide(yard.ground()) returns counts
      and Plan.with_counts(yard, counts) returns plan {
    plan.refused > 0 or places_in(plan.seating.stretches) == counts[plan.slide / slide_step]
  }
}

proof fn ground_has_the_same_floor(yard: Courtyard) {
  claim if Floor.of(yard) returns floor { Floor.of(yard.ground()) == floor }
}
