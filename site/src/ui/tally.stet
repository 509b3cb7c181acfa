// How many people the plan holds.
import ../planning/courtyard { Group }
import ../planning/seating { Seating }

pub view Tally(seating: Seating) {
  <section class="tally" aria-label="Places">
    <p class="total" role="status">
      <strong>{seating.places().with_commas()}</strong>
      if seating.places() == 1 { " place" } else { " places" }
    </p>
    <dl>
      for group in Group.all.reversed() {
        <div class={group.name}>
          <dt>{group.label}</dt>
          <dd>{seating.places_for(group).with_commas()}</dd>
        </div>
      }
    </dl>
  </section>
}
