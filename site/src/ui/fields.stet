// Small controls. A field passes its figure to `use_it` only once it has been entered, and if it is
// allowed.
import icons { Icon }
import unicode
import ../planning/courtyard { Bearing, PeoplePerMetre, max_people_per_metre, min_people_per_metre }
import ../planning/qibla { Axis }
import ../planning/wording
import ./document { Outcome }
import ./pressing
import ./refusals

type Metres = Decimal(2)

// The length is in millimetres, and is shown in metres.
pub view LengthField(
  label: Str,
  length: Int,
  least: Int,
  most: Int,
  use_it: later nonblocking fn(Int) -> Outcome,
) {
  live rule = "Enter {wording.metres(least)} to {wording.metres(most)} m."
  live watch = refusals.watch(label, length)

  fn enter(typed: Metres) {
    is_allowed = least / 10 <= typed.units <= most / 10
    if not is_allowed { return @watch.set(:out_of_bounds(@rule)) }
    @watch.set(:passed_on(use_it(typed.units * 10)))
  }

  <Field label={label} unit="m" rule={@rule} watch={@watch}>
    <input
      aria-label={label}
      inputmode={if least < 0 { "text" } else { "decimal" }}
      value={Metres.units((length + 5).floor_div(10))}
      on.change={enter(value)}
    />
  </Field>
}

const bearing_rule = "Enter 0 to 360 degrees."

pub view BearingField(
  label: Str,
  bearing: Bearing,
  use_it: later nonblocking fn(Bearing) -> Outcome,
) {
  live watch = refusals.watch(label, bearing)

  fn enter(degrees: F64) {
    is_allowed = 0.0 <= degrees <= 360.0
    if not is_allowed { return @watch.set(:out_of_bounds(bearing_rule)) }
    @watch.set(:passed_on(use_it(courtyard.bearing(degrees))))
  }

  <Field label={label} unit="°" rule={bearing_rule} watch={@watch}>
    <input
      aria-label={label}
      inputmode="decimal"
      value={F64(bearing) / 10.0}
      on.change={enter(value)}
    />
  </Field>
}

const limit_rule = "Enter a whole number from {min_people_per_metre} to {max_people_per_metre}."

// It's read as text, so that whatever is wrong with it gets the same complaint.
pub view LimitField(
  label: Str,
  figure: PeoplePerMetre?,
  use_it: later nonblocking fn(PeoplePerMetre?) -> Outcome,
) {
  live watch = refusals.watch(label, figure)

  fn enter(typed: Str) {
    entered = read_figure(typed)
    is_allowed = entered is not none or typed.is_blank()
    if not is_allowed { return @watch.set(:out_of_bounds(limit_rule)) }
    @watch.set(:passed_on(use_it(entered)))
  }

  <Field label={label} unit="per m" rule={limit_rule} watch={@watch}>
    <input
      aria-label={label}
      inputmode="numeric"
      placeholder="No limit"
      value={figure.map(it => "{it}") else ""}
      on.change={enter(value)}
    />
  </Field>
}

// Like the other fields, it takes the digits of the organizer's own script.
fn read_figure(typed: Str) -> PeoplePerMetre? {
  var digits = ""
  for letter in unicode.trim(typed).chars { digits.add("{try unicode.digit_value(letter)}") }
  PeoplePerMetre.of(try digits.to_int())
}

// The complaint stays beside the field until that next has the focus. The watch outlasts it, since
// just coming back to the window gives the focus.
view Field(label: Str, unit: Str, rule: Str, watch: refusals.watch, children: view()) {
  var complaint = ""

  // This comes after the input's own handler, which isn't run for text that isn't a number.
  fn finish_entry() {
    match watch.entry {
      :being_typed | :unreadable(_) => watch.set(:unreadable(rule))
      :out_of_bounds(_) => @complaint = rule
      :settled | :passed_on(_) => @complaint = ""
    }
  }

  <label on.focusin={@complaint = ""} on.input={watch.set(:being_typed)} on.change={finish_entry()}>
    {label}
    <span class="input">children()<span aria-hidden="true">{unit}</span></span>
    <Complaint words={@complaint}/>
  </label>
}

// Its figure waits for its form to be sent, and the form complains then. So it's judged at each
// key, only for the notice.
pub view AxisField(axis: Axis, edit degrees: F64?, ...input) {
  live watch = refusals.watch(axis.label, none)

  fn judge(typed: Str) {
    is_allowed = typed.is_blank() or (@degrees is some(it) and axis.allows(it))
    @watch.set(if is_allowed { :settled } else { :out_of_bounds("Enter {axis.allowed}.") })
  }

  <label>{axis.label} <input value={edit @degrees} on.input={judge(value)} .../></label>
}

// It doesn't come or go during a press.
pub view Complaint(words: Str) {
  var shown = ""

  task follow_the_words {
    run while not pressing.is_down
    restart on words

    @shown = words
  }

  if not @shown.is_empty() { <small class="danger" role="alert">{@shown}</small> }
}

pub view IconButton(label: Str, icon: icons.Drawing, ...button) {
  <button type="button" class="ghost icon" aria-label={label} data-tip={label} ...>
    <Icon name={icon}/>
  </button>
}
