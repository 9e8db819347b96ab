// Asks for a span of like girders.
import browser
import router
import widgets/dialog
import ../rules/additions { GirderCount, Skew, Span }
import ../rules/job { usual_girder_length }
import ../rules/point { Point }
import ../rules/units { Azimuth, Coordinate, Length, Pounds, RiggingChange }
import ../state/camera
import ../state/entries
import ../state/work
import ./figures
import ./words

data Draft {
  count: GirderCount? = 4,
  spacing: Length? = 9,
  skew: Skew? = 0,
  weight: Pounds? = none,  // A default here could be taken for a real weight.
  rigging_change: RiggingChange? = 0,
  length: Length? = usual_girder_length,
  width: Length? = 3.5,
  east: Coordinate? = 0,
  north: Coordinate? = 0,
  azimuth: Azimuth? = 90,
}

fn Draft.finished(self) -> Span? {
  Span {
    count: try @count,
    spacing: try @spacing,
    skew: try @skew,
    weight: try @weight,
    rigging_change: try @rigging_change,
    length: try @length,
    width: try @width,
    center: Point { east: try @east, north: try @north },
    azimuth: try @azimuth,
  }
}

// It outlasts the dialog, which a stray key or click can close.
var draft = Draft {}

task guard_draft {
  run while @draft != Draft {}

  await router.ask_before_leaving("Leave without adding the span?")
}

pub view SpanDialog(on.close) {
  live is_off_plan = @draft.finished() is some(entered) and not entered.is_on_plan()
  live least_change = work.saved.crane.least_rigging_change()
  live lacks_rigging = @draft.rigging_change is some(change) and change < @least_change

  fn clear_and_close() {
    @draft = Draft {}
    on.close()
  }

  fn set_aside() {
    entries.warn_of_refused()
    on.close()
  }

  fn add() {
    span = @draft.finished() else return
    if @is_off_plan or @lacks_rigging { return }
    work.change(it => additions.add_span(edit it, span))
    camera.show_all()
    clear_and_close()
  }

  <dialog.Dialog aria-label="Add a span" on.close={set_aside()}>
    <form on.submit={add()}>
      <h2>"Add a span of girders"</h2>
      <p class="muted">
        "Coordinates are of the span's middle. Azimuth and skew both run clockwise, and an azimuth of 90° is due east."
      </p>
      <div class="fields in-pairs">
        <label>
          "Weight of each (lb)"
          <input
            required
            autofocus
            value={edit @draft.weight}
            on.mount={figures.explain(element, @draft.weight)}
          />
        </label>
        <label>
          "Rigging change (lb)"
          <input
            required
            data-least={@least_change}
            value={edit @draft.rigging_change}
            on.mount={figures.explain(element, @draft.rigging_change)}
          />
        </label>
        <label>
          "Length (ft)"
          <input
            required
            value={edit @draft.length}
            on.mount={figures.explain(element, @draft.length)}
          />
        </label>
        <label>
          "Width (ft)"
          <input
            required
            value={edit @draft.width}
            on.mount={figures.explain(element, @draft.width)}
          />
        </label>
      </div>
      <div class="fields">
        <label>
          "How many"
          <input
            required
            value={edit @draft.count}
            on.mount={figures.explain(element, @draft.count)}
          />
        </label>
        <label>
          "Spacing (ft)"
          <input
            required
            value={edit @draft.spacing}
            on.mount={figures.explain(element, @draft.spacing)}
          />
        </label>
        <label>
          "Skew (°)"
          <input
            required
            value={edit @draft.skew}
            on.mount={figures.explain(element, @draft.skew)}
          />
        </label>
        <label>
          "East (ft)"
          <input
            required
            value={edit @draft.east}
            on.mount={figures.explain(element, @draft.east)}
          />
        </label>
        <label>
          "North (ft)"
          <input
            required
            value={edit @draft.north}
            on.mount={figures.explain(element, @draft.north)}
          />
        </label>
        <label>
          "Azimuth (°)"
          <input
            required
            value={edit @draft.azimuth}
            on.mount={figures.explain(element, @draft.azimuth)}
          />
        </label>
      </div>
      if @lacks_rigging {
        <p class="alert danger" role="alert">
          "{words.needs_rigging} {figures.range_of<RiggingChange>(@least_change)}"
        </p>
      }
      if @is_off_plan {
        <p class="alert danger" role="alert">
          "Some of these girders would be off the plan, which runs 10,000 ft each way from its origin."
        </p>
      }
      <footer>
        <button type="button" on.click={clear_and_close()}>"Cancel"</button>
        <button class="primary">"Add the girders"</button>
      </footer>
    </form>
  </dialog.Dialog>
}
