// The panels for the prayer direction, the limit on the exits and the size of a place.
import ../planning/courtyard { Courtyard, FewestPlaces, Sizes }
import ../planning/qibla { Axis }
import ../planning/wording
import ./document
import ./fields { AxisField, BearingField, Complaint, LengthField, LimitField }

pub view Direction(yard: Courtyard) {
  <section aria-label="Prayer direction">
    <h2>"Prayer direction"</h2>
    <div class="direction">
      <Compass yard={yard}/>
      <BearingField
        label="Qibla, from north"
        bearing={yard.qibla}
        use_it={bearing => document.change(it => it.qibla = bearing)}
      />
      <BearingField
        label="Top of the plan faces"
        bearing={yard.plan_top}
        use_it={bearing => document.change(it => it.plan_top = bearing)}
      />
    </div>
    <details>
      <summary>"Find the qibla from a map position"</summary>
      <PlaceForm/>
    </details>
  </section>
}

pub view Compass(yard: Courtyard) {
  <svg
    class="compass"
    viewBox="-60 -60 120 120"
    role="img"
    aria-label="Compass, with Mecca at {wording.degrees(yard.qibla)}"
  >
    <circle r="44"/>
    <g class="rose" transform="rotate({-F64(yard.plan_top) / 10.0})">
      for hour in 0..24 {
        <path d="M0 -44v{if hour % 6 == 0 { 9 } else { 4 }}" transform="rotate({hour * 15})"/>
      }
      <text transform="translate(0 -53) rotate({F64(yard.plan_top) / 10.0})">"N"</text>
    </g>
    <g class="needle" transform="rotate({yard.facing()})">
      <path d="M0 -30l7 30l-7 9l-7 -9z"/>
      <rect class="kaaba" x="-7" y="-51" width="14" height="14" rx="1.5"/>
      <rect x="-7" y="-48" width="14" height="2.5"/>
    </g>
  </svg>
}

view PlaceForm() {
  var latitude: F64? = none
  var longitude: F64? = none
  var complaint = ""

  fn use_place() {
    if (@latitude, @longitude) is (some(north), some(east))
        and qibla.from_place(north, east) is some(bearing) {
      @complaint = ""
      document.change(it => it.qibla = bearing)
    } else {
      @complaint =
        "Enter {Axis.latitude.allowed} and {Axis.longitude.allowed}, away from the Kaaba itself."
    }
  }

  <form class="pairs" on.submit={use_place()}>
    <AxisField axis={:latitude} degrees={edit @latitude} placeholder="-6.1754"/>
    <AxisField axis={:longitude} degrees={edit @longitude} placeholder="106.8272"/>
    <Complaint words={@complaint}/>
    <small>"This is from true north, so measure the plan's top from true north too."</small>
    <button>"Set the qibla"</button>
  </form>
}

pub view Limit(yard: Courtyard) {
  <section aria-label="Limit on the exits">
    <h2>"Limit on the exits"</h2>
    <LimitField
      label="People per metre of exit"
      figure={yard.people_per_metre}
      use_it={figure => document.change(it => it.people_per_metre = figure)}
    />
  </section>
}

pub view PlaceSizes(sizes: Sizes, starts_on_marks: Bool) {
  <section aria-label="Size of a place">
    <h2>"Size of a place"</h2>
    <div class="pairs">
      <LengthField
        label="Place width"
        length={sizes.place_width}
        least={courtyard.min_place_width}
        most={courtyard.max_place_width}
        use_it={width => document.change(it => it.sizes.place_width = width)}
      />
      <LengthField
        label="Row depth"
        length={sizes.row_depth}
        least={courtyard.min_row_depth}
        most={courtyard.max_row_depth}
        use_it={depth => document.change(it => it.sizes.row_depth = depth)}
      />
      <LengthField
        label="Chair width"
        length={sizes.chair_width}
        least={courtyard.min_place_width}
        most={courtyard.max_place_width}
        use_it={width => document.change(it => it.sizes.chair_width = width)}
      />
      <label>
        "Shortest stretch"
        <select
          value={sizes.fewest_places}
          on.change={document.change(it => it.sizes.fewest_places = value)}
        >
          for count in 1..=courtyard.max_fewest_places {
            <option value={count}>{wording.places(count)}</option>
          }
        </select>
      </label>
      <label class="tick both">
        <input
          type="checkbox"
          aria-describedby="marks-hint"
          checked={starts_on_marks}
          on.change={document.change(it => it.starts_on_marks = checked)}
        />
        "Start carpets on 10 cm marks"
      </label>
      <p id="marks-hint" class="muted">"A carpet that has no room to move stays where it is."</p>
    </div>
  </section>
}
