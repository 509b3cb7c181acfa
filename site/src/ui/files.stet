// Starting a courtyard, keeping one in a file, and bringing back one that was replaced.
import browser
import icons { Icon }
import json
import uploads
import widgets/dialog
import widgets/menus
import widgets/toasts
import ../editing/parts
import ../geometry/plane { Rect }
import ../planning/courtyard { Courtyard }
import ../planning/sample
import ../planning/wording { metres }
import ./document
import ./pen
import ./viewport

type Side = F64 where 4.0 <= it <= 200.0, "Enter 4 to 200 metres."
type Degrees = F64 where 0.0 <= it <= 360.0, "Enter 0 to 360 degrees."

// No plan that can be drawn comes near this many bytes.
const largest_file = 2_000_000

var is_starting = false

pub fn start_new() { @is_starting = true }

pub view FileMenu() {
  var is_opening = false

  <menus.Menu class="ghost" aria-label="Courtyard">
    view label() {
      <Icon name={icons.folder_open}/>
      <span class="wide-only">"Courtyard"</span>
    }
    <menus.MenuItem on.click={start_new()}>"Start a new one…"</menus.MenuItem>
    <menus.MenuItem on.click={@is_opening = true}>"Open a file…"</menus.MenuItem>
    <menus.MenuItem on.click={download()}>"Save to a file"</menus.MenuItem>
    <menus.MenuItem on.click={show(sample.ministry())}>"Show the sample"</menus.MenuItem>
    for i, yard in document.aside key i {
      if yard == document.saved { continue }
      <menus.MenuItem on.click={show(yard, from: :set_aside)}>
        "Bring back {title(yard)}"
      </menus.MenuItem>
    }
  </menus.Menu>
  if @is_starting { <NewDialog on.close={@is_starting = false}/> }
  if @is_opening { <OpenDialog on.close={@is_opening = false}/> }
}

fn show(yard: Courtyard, from: document.Source = :elsewhere) {
  pen.pick_up(none)
  viewport.fit()
  if document.switch_to(yard, from) {
    toasts.show("Undo brings back the courtyard that was here before.")
  }
}

fn title(yard: Courtyard) -> Text {
  if not yard.name.is_blank() { return yard.name }
  walls = Rect.around(yard.corners)
  "the one of {metres(walls.right - walls.left)} by {metres(walls.bottom - walls.top)} m"
}

fn download() {
  words = document.saved.name.replace("/", " ").words().list()
  name = if words.is_empty() { "courtyard" } else { words.join("-") }
  Files.download(File([json.encode(document.saved)], "{name}.json"))
}

view NewDialog(on.close) {
  var name = ""
  var width: Side? = 20.0
  var length: Side? = 15.0
  var qibla: Degrees? = none

  fn start() {
    (some(across), some(down), some(degrees)) = (@width, @length, @qibla) else return
    walls = courtyard.rectangle(
      courtyard.millimetres(across * 1000.0),
      courtyard.millimetres(down * 1000.0),
    )
    yard = Courtyard { ..walls, name: @name.trim(), qibla: courtyard.bearing(degrees) }
    show(parts.with_imam_in_front(yard))
    on.close()
  }

  <dialog.Dialog aria-label="New courtyard" on.close={on.close()}>
    <h2>"New courtyard"</h2>
    <form on.submit={start()}>
      <p class="muted">
        "Start from a rectangle. Then drag its corners, or redraw it with the Walls tool."
      </p>
      <label>"Name of the courtyard" <input maxlength="80" value={edit @name}/></label>
      <div class="pairs">
        <label>"Metres across" <input required inputmode="decimal" value={edit @width}/></label>
        <label>"Metres down" <input required inputmode="decimal" value={edit @length}/></label>
      </div>
      <label>
        "Qibla in degrees"
        <input
          required
          aria-label="Qibla in degrees"
          aria-describedby="qibla-hint"
          inputmode="decimal"
          value={edit @qibla}
        />
        <small id="qibla-hint">
          "Clockwise from north. You can change it later, or find it from a map position."
        </small>
      </label>
      <footer>
        <button type="button" on.click={on.close()}>"Cancel"</button>
        <button class="primary">"Start drawing"</button>
      </footer>
    </form>
  </dialog.Dialog>
}

view OpenDialog(on.close) {
  var is_refused = false

  action open(file: File) {
    restart if running

    text = if Files.size(file) <= largest_file { await Files.read_text(file) } else { none }
    found = courtyard.read(text else "")
    @is_refused = found is none
    show(found else return)
    await on.close()
  }

  <dialog.Dialog aria-label="Open a file" on.close={on.close()}>
    <h2>"Open a file"</h2>
    <uploads.DropZone class="empty" on.files={if value.first() is some(file) { open(file) }}>
      <p>"Drop a courtyard that was saved from this page here."</p>
      <uploads.FileButton
        accept=".json"
        multiple={false}
        on.files={if value.first() is some(file) { open(file) }}
      >
        "Choose a file"
      </uploads.FileButton>
    </uploads.DropZone>
    if @is_refused {
      <p class="danger" role="alert">"That isn't a courtyard that this page can open."</p>
    }
    <footer><button on.click={on.close()}>"Cancel"</button></footer>
  </dialog.Dialog>
}
