import icons { Icon }
import widgets/shortcuts
import widgets/toasts
import widgets/tooltips
import ./ui/commands
import ./ui/document
import ./ui/fields { IconButton }
import ./ui/inspector { Inspector }
import ./ui/pen
import ./ui/settings { Direction, PlaceSizes }
import ./ui/slide { Slide }
import ./ui/stage { Stage }
import ./ui/tally { Exits, Tally }
import ./ui/toolbar { Toolbar }

view Page() {
  var listener = shortcuts.Listener()

  <div
    class="app"
    on.keydown={if @listener.press(event, commands.all()) is some(id) { commands.run(id) }}
  >
    <header class="top dark">
      <h1><Icon name={icons.moon_star}/><span>"Ramadan Prayer Row Planner"</span></h1>
      <div class="row end">
        <IconButton
          label="Undo"
          icon={icons.undo_2}
          disabled={not document.can_undo and pen.placed.is_empty()}
          on.click={commands.run(:undo)}
        />
        <IconButton
          label="Redo"
          icon={icons.redo_2}
          disabled={not document.can_redo}
          on.click={document.step_forward()}
        />
      </div>
    </header>
    <main class="workspace">
      <Toolbar/>
      <Stage/>
      <aside class="side">
        <Tally yard={document.yard} plan={document.plan}/>
        <Inspector yard={document.yard}/>
        <Direction yard={document.yard}/>
        <Slide
          counts={document.counts}
          slide={document.plan.slide}
          is_by_hand={document.yard.slide is not none}
        />
        <Exits yard={document.yard} seating={document.plan.seating}/>
        <PlaceSizes sizes={document.yard.sizes}/>
      </aside>
    </main>
    <toasts.ToastList/>
    <tooltips.Tooltips/>
  </div>
}
