// Small controls. A field passes on its value only once it has been entered, and if it is allowed.
import icons { Icon }
import unicode
import ../planning/courtyard { Bearing, PeoplePerMetre }
import ../planning/wording
import ./pressing
import ./refusals

type Metres = Decimal(2)

// The length is in millimetres, and is shown in metres.
pub view LengthField(label: Str, length: Int, least: Int, most: Int, on.change: Int) {
  live check =
    refusals.check(label, "Enter {wording.metres(least)} to {wording.metres(most)} m.", length)

  fn enter(typed: Metres) {
    @check.enter(least / 10 <= typed.units <= most / 10, () => on.change(typed.units * 10))
  }

  <Field label={label} unit="m" check={@check}>
    <input
      aria-label={label}
      inputmode={if least < 0 { "text" } else { "decimal" }}
      value={Metres.units((length + 5).floor_div(10))}
      on.focus={@check.hide_complaint()}
      on.change={enter(value)}
    />
  </Field>
}

pub view BearingField(label: Str, bearing: Bearing, on.change: Bearing) {
  live check = refusals.check(label, "Enter 0 to 360 degrees.", bearing)

  fn enter(degrees: F64) {
    @check.enter(0.0 <= degrees <= 360.0, () => on.change(courtyard.bearing(degrees)))
  }

  <Field label={label} unit="°" check={@check}>
    <input
      aria-label={label}
      inputmode="decimal"
      value={F64(bearing) / 10.0}
      on.focus={@check.hide_complaint()}
      on.change={enter(value)}
    />
  </Field>
}

// It's read as text, so that whatever is wrong with it gets the same complaint.
pub view LimitField(label: Str, figure: PeoplePerMetre?, on.change: PeoplePerMetre?) {
  live check = refusals.check(label, "Enter a whole number from 10 to 500.", figure)

  fn enter(typed: Str) {
    entered = read_figure(typed)
    @check.enter(entered is not none or typed.is_blank(), () => on.change(entered))
  }

  <Field label={label} unit="per m" check={@check}>
    <input
      aria-label={label}
      inputmode="numeric"
      placeholder="No limit"
      value={figure.map(it => "{it}") else ""}
      on.focus={@check.hide_complaint()}
      on.change={enter(value)}
    />
  </Field>
}

// Like the other fields, it takes the digits of the organizer's own script.
fn read_figure(typed: Str) -> PeoplePerMetre? {
  var digits = ""
  for letter in unicode.trim(typed).chars { digits.add("{try unicode.digit_value(letter)}") }
  PeoplePerMetre.of(try digits.to_int())
}

view Field(label: Str, unit: Str, check: refusals.check, children: view()) {
  var shown = ""

  task show_complaint {
    run while not pressing.is_down
    restart on check.complaint

    @shown = check.complaint
  }

  <label on.input={check.start_typing()} on.change={check.stop_typing()}>
    {label}
    <span class="input">children()<span aria-hidden="true">{unit}</span></span>
    if not @shown.is_empty() { <small class="danger" role="alert">{@shown}</small> }
  </label>
}

pub view IconButton(label: Str, icon: icons.Drawing, ...button) {
  <button type="button" class="ghost icon" aria-label={label} data-tip={label} ...>
    <Icon name={icon}/>
  </button>
}
