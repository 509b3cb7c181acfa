import browser
import icons { Icon }
import widgets/shortcuts
import widgets/tabs
import widgets/toasts
import widgets/tooltips
import ./ui/commands
import ./ui/document
import ./ui/fields { IconButton }
import ./ui/files { FileMenu }
import ./ui/help { HelpButton }
import ./ui/inspector { Inspector }
import ./ui/pen
import ./ui/pressing
import ./ui/refusals
import ./ui/settings { Direction, Limit, PlaceSizes }
import ./ui/sheet { Sheet }
import ./ui/slide { Slide }
import ./ui/stage { Stage }
import ./ui/tally { Exits, Tally }
import ./ui/toolbar { Toolbar }

table Mode | label: Str {
  plan     | "Plan"
  sheet    | "Marking sheet"
}

var mode = Mode.plan

fn show(next: Mode) {
  pen.pick_up(none)
  if next == :plan { refusals.forget() }
  @mode = next
}

// Whichever tab is open, the browser's own Print command should give the sheet.
task print_the_sheet {
  loop {
    await Window.wait_for(["beforeprint"])

    // A field is entered when it loses the focus, but not if it's taken away in the same step.
    if browser.document.active_element is some(focused) { focused.blur() }
    await next_draw()
    show(:sheet)
  }
}

view Page() {
  var listener = shortcuts.Listener()

  fn press_key(event: KeyEvent) {
    if @mode == :plan and @listener.press(event, commands.all()) is some(id) { commands.run(id) }
  }

  <div class="app" on.keydown={press_key(event)}>
    <TopBar/>
    <main>
      <tabs.Panel id="modes" class="mode-{@mode.name}">
        match @mode {
          :plan => <Workspace/>
          :sheet => {
            <refusals.NoticesAboveTheSheet/>
            <Sheet yard={document.yard} plan={document.plan} notes={document.notes}/>
          }
        }
      </tabs.Panel>
    </main>
    <toasts.ToastList/>
    <tooltips.Tooltips/>
  </div>
}

view TopBar() {
  <header class="top">
    <h1><Icon name={icons.moon_star}/><span>"Ramadan Prayer Row Planner"</span></h1>
    <tabs.Tabs
      id="modes"
      aria-label="Views"
      items={Mode.all}
      selected={@mode}
      on.select={show(value)}
    >
      view label(tab) { {tab.label} }
    </tabs.Tabs>
    <div class="row end">
      <FileMenu/>
      <IconButton
        label="Undo"
        icon={icons.undo_2}
        disabled={not document.can_undo and pen.placed.is_empty()}
        on.click={commands.run(:undo)}
      />
      <IconButton
        label="Redo"
        icon={icons.redo_2}
        disabled={not document.can_redo}
        on.click={commands.run(:redo)}
      />
      <HelpButton/>
    </div>
  </header>
}

view Workspace() {
  <refusals.NoticesAsToasts/>
  <Toolbar/>
  <Stage/>
  <aside class="side" on.mount={pressing.watch(element)}>
    <Tally yard={document.yard} plan={document.plan} steady={pressing.steady}/>
    <Inspector yard={document.yard}/>
    <Direction yard={document.yard}/>
    <Slide
      counts={document.totals_by_slide}
      slide={document.plan.slide}
      is_by_hand={document.yard.slide is not none}
    />
    <Limit yard={document.yard}/>
    <Exits yard={pressing.steady.yard} seating={pressing.steady.seating}/>
    <PlaceSizes sizes={document.yard.sizes} starts_on_marks={document.yard.starts_on_marks}/>
  </aside>
}
