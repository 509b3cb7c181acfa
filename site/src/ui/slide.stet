// Shows how many places each slide of the rows would give, and lets the organizer choose another.
import ../planning/courtyard { Courtyard }
import ../planning/plan { best_step, slide_step }
import ./document

const chart_height = 40

pub view Slide(counts: [Int], slide: Int, is_by_hand: Bool) {
  live step = slide / slide_step
  live most = counts[best_step(counts)]
  live fewest = counts.min() else 0

  fn slide_to(chosen: Int) {
    document.commit(Courtyard { ..document.saved, slide: chosen * slide_step }, burst: :slide)
  }

  <section class="slide" aria-label="Slide">
    <header class="row">
      <h2>"Slide the rows"</h2>
      if is_by_hand {
        <button class="small end" on.click={document.change(it => it.slide = none)}>
          "Use the best"
        </button>
      } else {
        <span class="badge success end">"Best of {counts.size}"</span>
      }
    </header>
    <div>
      <svg
        viewBox="0 0 {counts.size} {chart_height}"
        preserveAspectRatio="none"
        role="img"
        aria-label="From {@fewest} to {@most} places, depending on the slide"
      >
        for index, count in counts key index {
          height = bar_height(count, @fewest, @most)
          <rect
            class.best={count == @most}
            class.current={index == @step}
            x={index}
            y={chart_height - height}
            width="1"
            height={height}
          />
        }
      </svg>
      <input
        type="range"
        aria-label="Slide in centimetres"
        min="0"
        max={counts.size - 1}
        value={@step}
        on.input={slide_to(value)}
      />
    </div>
    <p class="muted">"Slid back {@step} cm. {comparison(counts[@step], @fewest, @most)}"</p>
  </section>
}

// The bars start from the worst slide and not from zero, or they would all look alike.
fn bar_height(count: Int, fewest: Int, most: Int) -> Int {
  stub = 5
  stub + (chart_height - stub) * (count - fewest) / max(most - fewest, 1)
}

fn comparison(count: Int, fewest: Int, most: Int) -> Text {
  if fewest == most { return "Every slide holds the same." }
  if count < most {
    return "That holds {most - count} fewer than the best slide."
  }

  "That holds {most - fewest} more than the worst slide."
}
