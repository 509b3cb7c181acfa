import icons { Icon }
import widgets/shortcuts
import widgets/toasts
import widgets/tooltips
import ./ui/commands
import ./ui/document
import ./ui/fields { IconButton }
import ./ui/inspector { Inspector }
import ./ui/settings { Direction, PlaceSizes }
import ./ui/slide { Slide }
import ./ui/stage { Stage }
import ./ui/tally { Tally }

view Page() {
  var listener = shortcuts.Listener()

  <div
    class="app"
    on.keydown={if @listener.press(event, commands.commands) is some(id) { commands.run(id) }}
  >
    <header class="top dark">
      <h1><Icon name={icons.moon_star}/><span>"Ramadan Prayer Row Planner"</span></h1>
      <div class="row end">
        <IconButton
          label="Undo"
          icon={icons.undo_2}
          disabled={not document.can_undo}
          on.click={document.step_back()}
        />
        <IconButton
          label="Redo"
          icon={icons.redo_2}
          disabled={not document.can_redo}
          on.click={document.step_forward()}
        />
      </div>
    </header>
    <main class="workspace">
      <Stage/>
      <aside class="side">
        <Tally seating={document.plan.seating}/>
        <Inspector yard={document.yard}/>
        <Direction yard={document.yard}/>
        <Slide
          counts={document.counts}
          slide={document.plan.slide}
          is_by_hand={document.yard.slide is not none}
        />
        <PlaceSizes sizes={document.yard.sizes}/>
      </aside>
    </main>
    <toasts.ToastList/>
    <tooltips.Tooltips/>
  </div>
}
