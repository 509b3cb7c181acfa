// A field's complaint goes when the field does, so a figure that it hasn't taken leaves a notice.
import widgets/toasts
import ./document

// Each names a field that has gone, and gives its complaint.
var dropped = List<Text>()

pub fn forget() { @dropped.clear() }

// `figure` is the one that's in use, and `rule` is the complaint about one that isn't allowed.
pub helper check(label: Str, rule: Str, figure: Int?) {
  // This is shown beside the field, until that next has the focus.
  pub var complaint = ""

  // This lasts until something else is typed, since just coming back to the window gives the focus.
  var unheeded = ""
  var is_typing = false

  task follow_the_figure {
    restart on figure

    @unheeded = ""
  }

  task leave_a_notice {
    on_exit(() => if not @unheeded.is_empty() { @dropped.push("{label}: {@unheeded}") })
    await until false
  }

  pub fn hide_complaint() { @complaint = "" }

  pub fn start_typing() { (@is_typing, @unheeded) = (true, "") }

  // This comes after `enter`, which a field never calls for text that isn't a number.
  pub fn stop_typing() {
    if @is_typing { judge(false) }
  }

  pub fn judge(is_allowed: Bool) {
    @is_typing = false
    @unheeded = if is_allowed { "" } else { rule }
  }

  pub fn enter(is_allowed: Bool, use_it: fn()) {
    judge(is_allowed)
    @complaint = @unheeded
    if not is_allowed { return }
    use_it()
    if document.last_problem is some(problem) { @unheeded = problem.message }
  }
}

// On the plan, a field goes when something else is selected.
pub view Toasts() {
  task announce {
    restart on @dropped

    for notice in @dropped { toasts.show(notice, kind: :warning) }
    forget()
  }
}

// These stay above the sheet, since a toast could be over before the Print dialog is closed.
pub view Notes() {
  for i, notice in @dropped key i {
    <div class="note refusal" role="alert">
      <strong>{notice}</strong>
      <span>"What was typed there hasn't been used. Go back to the Plan to enter it again."</span>
    </div>
  }
}
