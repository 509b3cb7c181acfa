import ./ui/document
import ./ui/drawing { Drawing }
import ./ui/tally { Tally }

view Page() {
  <div class="app">
    <header class="top"><h1>"Ramadan Prayer Row Planner"</h1></header>
    <main class="workspace">
      <div class="stage">
        <svg
          class="plan"
          viewBox="-3000 -3000 35000 27000"
          role="img"
          aria-label="Plan of the courtyard"
        >
          <Drawing id="inside" yard={document.yard} plan={document.plan} pixel={37.0}/>
        </svg>
      </div>
      <aside class="side"><Tally seating={document.plan.seating}/></aside>
    </main>
  </div>
}
