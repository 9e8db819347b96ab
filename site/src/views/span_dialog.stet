// Asks for a span of like girders.
import router
import widgets/dialog
import ../rules/additions { GirderCount, Skew, Span }
import ../rules/job { usual_girder_length }
import ../rules/point { Point }
import ../rules/units { Azimuth, Coordinate, Length, Pounds, RiggingChange }
import ../state/camera
import ../state/entries
import ../state/work
import ./figures { FormField }
import ./ranges

data Draft {
  count: GirderCount? = 4,
  spacing: Length? = 9,
  skew: Skew? = 0,
  weight: Pounds? = none,  // A default here could be taken for a real weight.
  rigging_change: RiggingChange? = 0,
  length: Length? = usual_girder_length,
  width: Length? = 3.5,
  east: Coordinate? = 0,
  north: Coordinate? = 0,
  azimuth: Azimuth? = 90,
}

fn Draft.finished(self) -> Span? {
  Span {
    count: try @count,
    spacing: try @spacing,
    skew: try @skew,
    weight: try @weight,
    rigging_change: try @rigging_change,
    length: try @length,
    width: try @width,
    center: Point { east: try @east, north: try @north },
    azimuth: try @azimuth,
  }
}

// What's wrong with figures that their fields have taken.
fn Draft.problems(self, least_change: Int) -> List<Text> {
  var found = List<Text>()
  if @rigging_change is some(change) and ranges.rigging_refusal(change, least_change) is some(why) {
    found.push(why)
  }

  if @finished() is some(span) and not span.is_on_plan() {
    found.push(
      "Some of these girders would be off the plan, which runs 10,000 ft each way from its origin."
    )
  }

  found
}

// It outlasts the dialog, which a stray key or click can close.
var draft = Draft {}

task guard_draft {
  run while @draft != Draft {}

  await router.ask_before_leaving("Leave without adding the span?")
}

pub view SpanDialog(on.close) {
  live least_change = work.saved.crane.least_rigging_change()
  live problems = @draft.problems(@least_change)

  fn clear_and_close() {
    @draft = Draft {}
    on.close()
  }

  fn set_aside() {
    entries.warn_of_refused()
    on.close()
  }

  fn add() {
    span = @draft.finished() else return
    if not @problems.is_empty() { return }
    work.change(it => additions.add_span(edit it, span))
    camera.show_all()
    clear_and_close()
  }

  <dialog.Dialog aria-label="Add a span" on.close={set_aside()}>
    <form on.submit={add()}>
      <h2>"Add a span of girders"</h2>
      <p class="muted">
        "Coordinates are of the span's middle. Azimuth and skew both run clockwise, and an azimuth of 90° is due east."
      </p>
      <div class="fields in-pairs">
        <FormField
          label="Weight of each (lb)"
          range={ranges.pounds}
          value={edit @draft.weight}
          autofocus
        />
        <FormField
          label="Rigging change (lb)"
          range={ranges.rigging(@least_change)}
          value={edit @draft.rigging_change}
        />
        <FormField label="Length (ft)" range={ranges.length} value={edit @draft.length}/>
        <FormField label="Width (ft)" range={ranges.length} value={edit @draft.width}/>
      </div>
      <div class="fields">
        <FormField label="How many" range={ranges.girder_count} value={edit @draft.count}/>
        <FormField label="Spacing (ft)" range={ranges.length} value={edit @draft.spacing}/>
        <FormField label="Skew (°)" range={ranges.skew} value={edit @draft.skew}/>
        <FormField label="East (ft)" range={ranges.coordinate} value={edit @draft.east}/>
        <FormField label="North (ft)" range={ranges.coordinate} value={edit @draft.north}/>
        <FormField label="Azimuth (°)" range={ranges.azimuth} value={edit @draft.azimuth}/>
      </div>
      for problem in @problems { <p class="alert danger" role="alert">{problem}</p> }
      <footer>
        <button type="button" on.click={clear_and_close()}>"Cancel"</button>
        <button class="primary">"Add the girders"</button>
      </footer>
    </form>
  </dialog.Dialog>
}
