// A field's complaint goes when the field does, so a figure that it hasn't taken leaves a notice.
import widgets/toasts
import ./document { Outcome }

// Each names a field that has gone, and gives its complaint.
var dropped = List<Text>()

pub fn forget() { @dropped.clear() }

// What has become of the last thing that was typed in a field, and the `rule` that it broke.
pub type Entry =
  | settled
  | being_typed
  | unreadable(rule: Text)
  | out_of_bounds(rule: Text)
  | passed_on(Outcome)

// Leaves a notice if the field goes while its entry stands refused. `figure` is the one that's in
// use.
pub helper watch(label: Str, figure: Int?) {
  pub var entry = Entry.settled

  pub fn set(next: Entry) { @entry = next }

  task follow_the_figure {
    restart on figure

    @entry = :settled
  }

  task leave_a_notice {
    on_exit(() => if why_refused(@entry) is some(why) { @dropped.push("{label}: {why}") })
    await until false
  }
}

fn why_refused(entry: Entry) -> Text? {
  match entry {
    :unreadable(rule) | :out_of_bounds(rule) => rule
    :passed_on(:refused(problem)) => "{problem.message}"
    :settled | :being_typed | :passed_on(:saved) => none
  }
}

// On the plan, a field goes when something else is selected.
pub view NoticesAsToasts() {
  task announce {
    restart on @dropped

    for notice in @dropped { toasts.show(notice, kind: :warning) }
    forget()
  }
}

// These stay until the sheet goes, since a toast could be over before the Print dialog is closed.
pub view NoticesAboveTheSheet() {
  for i, notice in @dropped key i {
    <div class="note refusal" role="alert">
      <strong>{notice}</strong>
      <span>"What was typed there hasn't been used. Go back to the Plan to enter it again."</span>
    </div>
  }
}
