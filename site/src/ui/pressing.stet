// A press takes the focus from a field, which enters its figure. If the panel made room for a
// message then, the click would land on something else, so messages wait until the press is over.
import browser
import ../planning/advice { Advice }
import ../planning/courtyard { Courtyard }
import ../planning/seating { Seating }
import ./document

// What the panel's notes and lists are drawn from. The ways out are listed from the seating, and
// take more lines with some limits than with others.
pub data Snapshot { yard: Courtyard, notes: List<Advice>, seating: Seating }

var held: Snapshot? = none

pub live is_down = @held is not none

// This follows the plan, except during a press.
pub live steady = @held
  else Snapshot { yard: document.yard, notes: document.notes, seating: document.plan.seating }

// A finger's tap sends these mouse events too, and only then moves the focus.
pub fn watch(panel: HTMLElement) {
  panel.on_mousedown(_ => @held = @steady)
  window.on_click(_ => @held = none)

  // A slider's notes follow it, and a press on a list may end with no click.
  window.on_input(_ => @held = none)
  window.on_keydown(_ => @held = none)
  window.on_mousemove(event => if event.buttons == 0 { @held = none })
}
