// The courtyard that's being planned, those that are set aside, their history, and the plan that
// follows.
import storage
import extra/undo
import widgets/toasts
import ../editing/parts { Part }
import ../editing/set_aside
import ../planning/advice
import ../planning/courtyard { Courtyard, Problem }
import ../planning/plan { Plan, places_by_slide, totals }
import ../planning/sample
import ./editor

// Changes that come in a stream, and that one Undo takes back together.
pub type Burst = slide | nudge(Part)

pub type Outcome = saved | refused(Problem)

// Undo restores both, so that taking back a switch of courtyards loses neither.
data Version { saved: Courtyard, aside: Frozen<List<Courtyard>> }

var history = undo.History<Version>.new(200)
var last_burst: Burst? = none

// What the courtyard would be if the drag that's under way ended now.
var draft: Courtyard? = none

live slot = storage.slot(
  "courtyard",
  sample.ministry(),
  from_text: courtyard.read,
  on.outside_change: forget_history(),
)

// Undo doesn't outlast a reload, so the courtyards that were replaced are kept too.
live aside_slot = storage.slot("set aside", List<Courtyard>(), on.outside_change: forget_history())

pub live aside = Frozen.of(@aside_slot.value)
pub live saved = @slot.value
pub live is_unreadable = @slot.is_unreadable
pub live yard = @draft else @saved

// Trying every slide is the slow part, so it isn't redone for a new name, a slide or a drag.
live ground = @saved.ground()
live counts = places_by_slide(@ground)
pub live totals_by_slide = totals(@counts)
pub live plan = Plan.with_counts(@yard, @counts)

// During a drag the counts are those from before it, so their figures aren't quoted.
pub live notes = advice.for_plan(@yard, @plan, @counts)
  .filter(note => note is not :other_slide(_) or @yard == @saved)

pub live can_undo = @history.can_undo()
pub live can_redo = @history.can_redo()

// Saves a changed courtyard. If it has a problem, this says what instead.
pub fn commit(next: Courtyard, burst: Burst? = none) -> ignorable Outcome {
  @draft = none
  if next.problem() is some(problem) {
    toasts.show(problem.message, kind: :warning)
    return :refused(problem)
  }

  if next == @saved { return :saved }
  if burst is none or burst != @last_burst { @history.record(version()) }
  @last_burst = burst
  @slot.set(next)
  :saved
}

pub fn change(make_change: fn(edit Courtyard)) -> ignorable Outcome {
  var next = copy @saved
  make_change(edit next)
  commit(next)
}

// A courtyard that's shown is one of those set aside, or else a new one, a file's or the sample.
pub type Source = set_aside | elsewhere

// Shows another courtyard, and sets aside the one that was on show. Returns false if it didn't.
pub fn switch_to(next: Courtyard, from: Source) -> Bool {
  leaving = copy @saved
  if next == leaving or commit(next) != :saved { return false }
  @aside_slot.change(kept => kept = match from {
    :set_aside => set_aside.after_bringing_back(kept, leaving, next)
    :elsewhere => set_aside.after_replacing(kept, leaving)
  })

  true
}

// Shows a courtyard without saving it. One that has a problem leaves the last good one showing.
pub fn preview(next: Courtyard) {
  if next.problem() is none { @draft = next }
}

pub fn drop_preview() { @draft = none }

pub fn step_back() {
  var restored = version()
  if @history.undo(edit restored) { restore(restored) }
}

pub fn step_forward() {
  var restored = version()
  if @history.redo(edit restored) { restore(restored) }
}

fn version() -> Version { Version { saved: @saved, aside: @aside } }

fn restore(restored: Version) {
  @last_burst = none
  editor.start_afresh()
  @slot.set(restored.saved)
  if restored.aside != @aside { @aside_slot.set(restored.aside.value) }
}

// Another tab has saved, and an Undo here would erase its work.
fn forget_history() {
  @history.clear()
  @last_burst = none
  editor.start_afresh()
}
