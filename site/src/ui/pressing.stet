// A press takes the focus from a field, which enters its figure. If the panel made room for a
// message then, the click would land on something else, so messages wait until the press is over.
import browser
import ../planning/advice { Advice }
import ../planning/courtyard { Courtyard }
import ../planning/seating { Seating }
import ./document

// The ways out are listed from the seating, and take more lines with some limits than with others.
pub data Notes { yard: Courtyard, advice: List<Advice>, seating: Seating }

var held: Notes? = none

pub live is_down = @held is not none

pub live notes = @held
  else Notes { yard: document.yard, advice: document.notes, seating: document.plan.seating }

// A finger's tap sends these mouse events too, and only then moves the focus.
pub fn watch(panel: HTMLElement) {
  panel.on_mousedown(_ => @held = @notes)
  window.on_click(_ => @held = none)

  // A slider's notes follow it, and a press on a list may end with no click.
  window.on_input(_ => @held = none)
  window.on_keydown(_ => @held = none)
  window.on_mousemove(event => if event.buttons == 0 { @held = none })
}
