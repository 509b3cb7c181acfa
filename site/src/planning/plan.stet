// Turns a drawing into a plan, by sliding the rows to where they hold the most.
import ../geometry/plane { Point }
import ./courtyard { Courtyard }
import ./floor { Floor }
import ./rows { Run }
import ./seating { Seating, Stretch }
import ./walkways { Walkways }

// The rows are tried at every centimetre, which is as finely as anyone marks them out.
pub const slide_step = 10

pub data Plan {
  seating: Seating,
  ways: Walkways,
  slide: Int,
  // These would have been stretches, if they had a way out.
  cut_off: List<Run>,
  // How many stretches were proposed that broke a rule. Only a bug can make this more than 0.
  refused: Int,
}

pub fn Plan.at(yard: Courtyard, slide: Int) -> Plan {
  floor = Floor.of(yard)
  ways = Walkways.of(floor)
  var seating = Seating(floor), cut_off = List<Run>(), refused = 0
  for run in rows.lay(floor, ways, slide) {
    if run.stretch(ways) is some(stretch) {
      if not seating.admit(stretch) { refused += 1 }
    } else {
      cut_off.push(run)
    }
  }

  Plan { seating, ways, slide, cut_off, refused }
}

pub fn Plan.cut_off_places(self) -> Int { @cut_off.sum(run => run.places) }

// The stretch that's at a point of the drawing.
pub fn Plan.stretch_at(self, point: Point) -> Stretch? {
  in_view = @seating.floor.frame.from_plan(point)
  @seating.stretches.first_where(stretch => stretch.rect.covers(in_view))
}

// The number of places at each slide. Sliding by a whole row would only lose the front one.
pub fn places_by_slide(yard: Courtyard) -> List<Int> {
  floor = Floor.of(yard)
  ways = Walkways.of(floor)
  steps = floor.sizes.row_depth.ceil_div(slide_step)
  List.filled_by(steps, step => rows.usable_places(rows.lay(floor, ways, step * slide_step)))
}

// The position of the highest count. Of equal ones, it's the one that's nearest to the imam.
pub fn best_step(counts: [Int]) -> Size {
  require counts.size > 0
  claim result < counts.size
  claim every count in counts { count <= counts[result] }
  claim every earlier in 0..result { counts[earlier] < counts[result] }

  var best = 0
  for step, count in counts {
    if count > counts[best] { best = step }
  }

  best
}

// The slide that the organizer chose, or else the best.
pub fn slide_for(yard: Courtyard, counts: [Int]) -> Int {
  claim if yard.slide is none {
    every count in counts { count <= counts[result / slide_step] }
  }

  chosen = yard.slide else return best_step(counts) * slide_step
  (chosen / slide_step).clamp(0, counts.size - 1) * slide_step
}

pub fn Plan.of(yard: Courtyard) -> Plan { Plan.at(yard, slide_for(yard, places_by_slide(yard))) }
