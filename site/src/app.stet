import icons { Icon }
import widgets/toasts
import ./ui/document
import ./ui/settings { Direction, PlaceSizes }
import ./ui/slide { Slide }
import ./ui/stage { Stage }
import ./ui/tally { Tally }

view Page() {
  <div class="app">
    <header class="top dark">
      <h1><Icon name={icons.moon_star}/><span>"Ramadan Prayer Row Planner"</span></h1>
      <div class="row end">
        <button
          class="ghost icon"
          aria-label="Undo"
          disabled={not document.can_undo}
          on.click={document.step_back()}
        >
          <Icon name={icons.undo_2}/>
        </button>
        <button
          class="ghost icon"
          aria-label="Redo"
          disabled={not document.can_redo}
          on.click={document.step_forward()}
        >
          <Icon name={icons.redo_2}/>
        </button>
      </div>
    </header>
    <main class="workspace">
      <Stage/>
      <aside class="side">
        <Tally seating={document.plan.seating}/>
        <Direction yard={document.yard}/>
        <Slide
          counts={document.counts}
          slide={document.plan.slide}
          is_by_hand={document.yard.slide is not none}
        />
        <PlaceSizes sizes={document.yard.sizes}/>
      </aside>
    </main>
    <toasts.ToastList/>
  </div>
}
