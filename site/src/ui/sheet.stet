// The marking sheet, which is what goes out to the courtyard on paper.
import fields { Fields }
import icons { Icon }
import extra/data_table { column }
import ../marking/cutting
import ../marking/lines { CarpetLine, RowLine }
import ../marking/strings { RowString }
import ../planning/advice { Advice }
import ../planning/courtyard { Courtyard, Group }
import ../planning/plan { Plan }
import ../planning/seating { Seating }
import ../planning/wording { metres }
import ./camera { Camera, Screen }
import ./drawing { Drawing, Label }
import ./settings { Compass }
import ./tally { Exits }

pub view Sheet(yard: Courtyard, plan: Plan, notes: [Advice]) {
  live floor = plan.seating.floor
  live row_strings = strings.strings_for(plan.seating)
  live carpet_lines = @row_strings.flat_map(string => lines.carpet_lines(yard, @floor, string))

  <article class="sheet light">
    <Heading yard={yard} plan={plan}/>
    for i, note in notes key i { <p class="note">{note.words(yard)}</p> }
    if lines.warning(@carpet_lines) is some(warning) { <p class="note">{warning}</p> }
    <MarkedPlan yard={yard} plan={plan} row_strings={@row_strings}/>
    if not @row_strings.is_empty() {
      <div class="beside">
        <Cuts seating={plan.seating}/>
        <Exits yard={yard} seating={plan.seating}/>
      </div>
      <Rows row_lines={@row_strings.map(string => lines.row_line(@floor, string, @carpet_lines))}/>
      <Carpets carpet_lines={@carpet_lines}/>
    }
  </article>
}

view Heading(yard: Courtyard, plan: Plan) {
  sizes = yard.sizes

  <header>
    <Compass yard={yard}/>
    <hgroup>
      <h2>
        if yard.name.is_blank() { "Prayer rows" } else { {yard.name} }
      </h2>
      <p class="summary">
        <strong>{wording.places(plan.seating.places())}</strong>
        ": {plan.seating.places_for(:men)} for men, {plan.seating.places_for(:women)} for women "
        "and {plan.seating.places_for(:chairs)} for chairs."
      </p>
      <p class="basis">
        "Qibla {wording.degrees(yard.qibla)} from north. Rows are {metres(sizes.row_depth)} m deep, "
        "places {metres(sizes.place_width)} m wide and chairs {metres(sizes.chair_width)} m. "
        if yard.people_per_metre is some(figure) {
          "The limit is {figure} people per metre of exit. "
        }
        if plan.seating.stretches.map(it => it.rect.top).min() is some(behind) {
          "Row 1 starts {metres(behind)} m behind the imam's line."
        }
      </p>
    </hgroup>
    <button class="primary" on.click={Window.print()}><Icon name={icons.printer}/>"Print"</button>
  </header>
}

view MarkedPlan(yard: Courtyard, plan: Plan, row_strings: [RowString]) {
  live paper = Screen.shaped_like(yard.bounds(), 780.0)
  live camera = Camera.fitting(yard.bounds(), @paper)

  <svg
    class="marked"
    viewBox={@camera.view_box(@paper)}
    role="img"
    aria-label="Plan with each carpet named"
  >
    <Drawing id="on-paper" yard={yard} plan={plan} pixel={@camera.pixel}/>
    for i, string in row_strings key i {
      marks = yard.frame().row_line(string.left.x, string.right.x, string.behind)
      for side, mark in [marks.from, marks.to] key side {
        <circle class="wall-mark" cx={mark.x} cy={mark.y} r={3.0 * @camera.pixel}/>
      }
      for carpet in string.carpets key carpet.name {
        <Label
          class="carpet-name"
          at={yard.frame().to_plan(carpet.stretch.rect.middle())}
          pixel={min(@camera.pixel, F64(yard.sizes.row_depth) / 16.0)}
          angle={marks.angle()}
        >
          {carpet.name}
        </Label>
      }
    }
  </svg>
}

view Cuts(seating: Seating) {
  <section class="cuts">
    <h2>"Carpet to cut"</h2>
    for group in Group.all.reversed() {
      cuts = cutting.cuts_for(seating.stretches, group)
      if cuts.is_empty() { continue }
      <div class={group.name}>
        <h3>
          "{group.label}: {metres(cuts.sum(cut => cut.length * cut.pieces))} m "
          "in {cuts.sum(cut => cut.pieces).with_noun("piece", "pieces")}"
        </h3>
        <ul>
          for cut in cuts key cut.length { <li>"{cut.pieces} × {metres(cut.length)}"</li> }
        </ul>
      </div>
    }
  </section>
}

// The lines are in the order that they're marked out, so the columns don't sort.
view Rows(row_lines: List<RowLine>) {
  live columns = [
    column("row", "Row", sortable: false),
    column("left", "Left mark", sortable: false),
    column("right", "Right mark", sortable: false),
    column("length", "String", sortable: false, numeric: true),
    column("carpets", "Carpets", sortable: false),
  ]
  live table = data_table.table(row_lines, line => line.id, @columns, is_paged: false)

  <section class="rows">
    <h2>"First, mark each row on the walls"</h2>
    <p>
      "Lengths are in metres, and left and right are as you face Mecca. “A→B 3.40” is 3.40 m from "
      "corner A along the wall toward B. A string between a row's two marks lies on its front edge. "
      "Check the string's length before you chalk the line."
    </p>
    <WholeTable table={@table} label="Row marks"/>
  </section>
}

view Carpets(carpet_lines: List<CarpetLine>) {
  live columns = [
    column("name", "Carpet", sortable: false),
    column("group", "For", sortable: false),
    column("places", "Places", sortable: false, numeric: true),
    column("length", "Length", sortable: false, numeric: true),
    column("along", "Along the string", sortable: false),
    column("left", "Left end", sortable: false),
    column("right", "Right end", sortable: false),
    column("exit", "Leaves by", sortable: false),
  ]
  live table = data_table.table(carpet_lines, line => line.name, @columns, is_paged: false)

  <section class="carpets">
    <h2>"Then lay each carpet behind its line"</h2>
    <p>
      "Measure along the string from its left mark. Where something is in the string's way, find "
      "the carpet's front corners with two tapes: “A 5.00 · D 7.20” is 5.00 m from corner A and "
      "7.20 m from corner D. “A+4 1.84” is 1.84 m from the point that's 4 m from A, along the wall "
      "toward the next corner, B. If the tapes can meet in two places, the plan shows which is meant."
    </p>
    <WholeTable table={@table} label="Carpets"/>
  </section>
}

// By itself, a long table only draws the lines that are in view, and Print doesn't wait for the
// rest.
view WholeTable<T: Fields + Owned + Copy>(table: data_table.table<T>, label: Str) {
  <data_table.Table table={table} label={label}>
    view body() {
      for index, row in table.page key row.id {
        <data_table.TableRow table={table} index={index} row={row}/>
      }
    }
  </data_table.Table>
}
