// Small controls. A field passes on its value only once it has been entered, and if it is allowed.
import icons { Icon }
import unicode
import ../planning/courtyard { Bearing, PeoplePerMetre }
import ../planning/wording
import ./pressing

type Metres = Decimal(2)

// The length is in millimetres, and is shown in metres.
pub view LengthField(label: Str, length: Int, least: Int, most: Int, on.change: Int) {
  var complaint = ""

  fn enter(typed: Metres) {
    is_allowed = least / 10 <= typed.units <= most / 10
    @complaint = if is_allowed {
      ""
    } else {
      "Enter {wording.metres(least)} to {wording.metres(most)} m."
    }

    if is_allowed { on.change(typed.units * 10) }
  }

  <Field label={label} unit="m" complaint={@complaint}>
    <input
      aria-label={label}
      inputmode={if least < 0 { "text" } else { "decimal" }}
      value={Metres.units((length + 5).floor_div(10))}
      on.focus={@complaint = ""}
      on.change={enter(value)}
    />
  </Field>
}

pub view BearingField(label: Str, bearing: Bearing, on.change: Bearing) {
  var complaint = ""

  fn enter(degrees: F64) {
    is_allowed = 0.0 <= degrees <= 360.0
    @complaint = if is_allowed { "" } else { "Enter 0 to 360 degrees." }
    if is_allowed { on.change(courtyard.bearing(degrees)) }
  }

  <Field label={label} unit="°" complaint={@complaint}>
    <input
      aria-label={label}
      inputmode="decimal"
      value={F64(bearing) / 10.0}
      on.focus={@complaint = ""}
      on.change={enter(value)}
    />
  </Field>
}

// It's read as text, so that whatever is wrong with it gets the same complaint.
pub view LimitField(label: Str, figure: PeoplePerMetre?, on.change: PeoplePerMetre?) {
  var complaint = ""

  fn enter(typed: Str) {
    entered = read_figure(typed)
    is_allowed = entered is not none or typed.is_blank()
    @complaint = if is_allowed { "" } else { "Enter a whole number from 10 to 500." }
    if is_allowed { on.change(entered) }
  }

  <Field label={label} unit="per m" complaint={@complaint}>
    <input
      aria-label={label}
      inputmode="numeric"
      placeholder="No limit"
      value={figure.map(it => "{it}") else ""}
      on.focus={@complaint = ""}
      on.change={enter(value)}
    />
  </Field>
}

// Like the other fields, it takes the digits of the organizer's own script.
fn read_figure(typed: Str) -> PeoplePerMetre? {
  var digits = ""
  for letter in unicode.trim(typed).chars { digits.add("{try unicode.digit_value(letter)}") }
  PeoplePerMetre.of(try digits.to_int())
}

view Field(label: Str, unit: Str, complaint: Str, children: view()) {
  var shown = ""

  task show_complaint {
    run while not pressing.is_down
    restart on complaint

    @shown = complaint
  }

  <label>
    {label}
    <span class="input">children()<span aria-hidden="true">{unit}</span></span>
    if not @shown.is_empty() { <small class="danger" role="alert">{@shown}</small> }
  </label>
}

pub view IconButton(label: Str, icon: icons.Drawing, ...button) {
  <button type="button" class="ghost icon" aria-label={label} data-tip={label} ...>
    <Icon name={icon}/>
  </button>
}
