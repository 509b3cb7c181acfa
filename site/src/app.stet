import icons { Icon }
import widgets/toasts
import ./ui/document
import ./ui/drawing { Drawing }
import ./ui/settings { Direction, PlaceSizes }
import ./ui/slide { Slide }
import ./ui/tally { Tally }

view Page() {
  <div class="app">
    <header class="top dark">
      <h1><Icon name={icons.moon_star}/><span>"Ramadan Prayer Row Planner"</span></h1>
      <div class="row end">
        <button
          class="ghost icon"
          aria-label="Undo"
          disabled={not document.can_undo}
          on.click={document.step_back()}
        >
          <Icon name={icons.undo_2}/>
        </button>
        <button
          class="ghost icon"
          aria-label="Redo"
          disabled={not document.can_redo}
          on.click={document.step_forward()}
        >
          <Icon name={icons.redo_2}/>
        </button>
      </div>
    </header>
    <main class="workspace">
      <div class="stage">
        <svg
          class="plan"
          viewBox="-3000 -3000 35000 27000"
          role="img"
          aria-label="Plan of the courtyard"
        >
          <Drawing id="inside" yard={document.yard} plan={document.plan} pixel={37.0}/>
        </svg>
      </div>
      <aside class="side">
        <Tally seating={document.plan.seating}/>
        <Direction yard={document.yard}/>
        <Slide
          counts={document.counts}
          slide={document.plan.slide}
          is_by_hand={document.yard.slide is not none}
        />
        <PlaceSizes sizes={document.yard.sizes}/>
      </aside>
    </main>
    <toasts.ToastList/>
  </div>
}
