// How many people the plan holds, what's holding it back, and which way they leave.
import worker
import widgets/toasts
import ../planning/advice { Advice }
import ../planning/courtyard { Courtyard, Group }
import ../planning/plan { Plan }
import ../planning/sample
import ../planning/seating { Seating }
import ../planning/suggestion
import ../planning/wording
import ./document
import ./editor
import ./files
import ./pen
import ./pressing { Snapshot }

pub view Tally(yard: Courtyard, plan: Plan, steady: Snapshot) {
  live places = plan.seating.places()

  <section class="tally" aria-label="Places">
    <input
      class="name"
      aria-label="Name"
      placeholder="Name this courtyard"
      maxlength="80"
      value={yard.name}
      on.change={document.change(it => it.name = value.trim())}
    />
    if document.is_unreadable {
      <p class="note">
        "The plan that was saved in this browser couldn't be read, so this is the sample."
      </p>
    }
    if steady.yard == sample.ministry() {
      <p class="muted">
        "This is a sample to try things on. "
        <button class="link" on.click={files.start_new()}>"Start your own"</button>
      </p>
    }
    <p class="total" role="status">
      <strong>{@places.with_commas()}</strong>
      if @places == 1 { " place" } else { " places" }
    </p>
    <dl>
      for group in Group.all.reversed() {
        <div class={group.name}>
          <dt>{group.label}</dt>
          <dd>{plan.seating.places_for(group).with_commas()}</dd>
        </div>
      }
    </dl>
    for i, note in steady.notes key i { <Note yard={steady.yard} note={note}/> }
  </section>
}

view Note(yard: Courtyard, note: Advice) {
  <div class="note">
    <p>{note.words(yard)}</p>
    if note.item() is some(item) {
      <button
        class="small"
        on.click={
          pen.pick_up(none)
          editor.select(:item(item))
        }
      >
        "Select it"
      </button>
    } else if note is :no_exit {
      <button class="small" on.click={pen.pick_up(:door)}>"Add a door"</button>
    } else if note is :no_area {
      <button class="small" on.click={pen.pick_up(:men)}>"Draw an area"</button>
    } else if note is :other_slide(offer) {
      <button class="small" on.click={document.change(it => it.slide = offer.slide)}>
        "Use that slide"
      </button>
    } else if note is :cut_off(_) | :no_exit_for(_, _) {
      <button class="small" aria-busy={suggest_aisle.running} on.click={suggest_aisle()}>
        "Suggest an aisle"
      </button>
    }
  </div>
}

action suggest_aisle() {
  skip if running

  (yard, slide, before) = (document.saved, document.plan.slide, document.plan.seating.places())
  found = await worker.run(() => suggestion.best_aisle(yard, slide)) else return toasts.show(
    "The search couldn't start. Reload the page and try again.",
    kind: :error,
  )

  if document.saved != yard {
    return toasts.show("The plan changed meanwhile, so no aisle was added.")
  }

  aisle = found else return toasts.show("None of the aisles that were tried would gain a place.")
  pen.pick_up(none)
  document.commit(suggestion.with_aisle(yard, aisle))
  editor.select(:item(yard.items.size))
  gain = document.plan.seating.places() - before
  toasts.show("The new aisle gains {wording.places(gain)}.", kind: :success)
}

pub view Exits(yard: Courtyard, seating: Seating) {
  longest = seating.stretches.map(stretch => stretch.walk_in_metres()).max() else return

  <section class="exits" aria-label="Ways out">
    <h2>"Ways out"</h2>
    <ul>
      for index, exit in seating.floor.exits key exit.item {
        people = seating.places_leaving_by(index)
        <li>
          <span>{wording.door_label(yard, exit.item)}</span>
          <span class="bar" style.width="{100 * people / seating.places()}%"></span>
          <span class="number">
            if exit.capacity is some(most) {
              "{people.with_commas()} of {most.with_commas()}"
            } else {
              {people.with_noun("person", "people")}
            }
          </span>
        </li>
      }
    </ul>
    <p class="muted">
      if seating.floor.shares_exits() {
        "Each stretch takes the exit that it's given, which is at most {longest} m from its end."
      } else {
        "Each stretch takes its nearest exit, which is at most {longest} m from its end."
      }
    </p>
    if yard.people_per_metre is none { <p class="muted">"No limit is set for the exits."</p> }
  </section>
}
