// The tools that put things on the plan.
import icons { Drawing, Icon }
import ../rules/geometry { Vector }
import ../state/camera
import ../state/placing { Tool }
import ./span_dialog { SpanDialog }
import ./svg

pub view Toolbar() {
  var is_adding_span = false

  if @is_adding_span { <SpanDialog on.close={@is_adding_span = false}/> }
  <div class="tools" role="group" aria-label="Add to the plan">
    <span class="muted">"Add"</span>
    <ToolButton tool={:position} icon={icons.crosshair} label="Crane position"/>
    <ToolButton tool={:truck} icon={icons.truck} label="Truck"/>
    <button
      class="ghost small"
      on.click={
        placing.choose(none)
        @is_adding_span = true
      }
    >
      <Icon name={icons.rows_3}/>"Span of girders"
    </button>
    <ToolButton tool={:hazard(:soft_bank)} icon={icons.mountain} label="Soft bank"/>
    <ToolButton tool={:hazard(:water)} icon={icons.droplets} label="Water"/>
    <ToolButton tool={:hazard(:overhead_line)} icon={icons.utility_pole} label="Overhead line"/>
  </div>
}

view ToolButton(tool: Tool, icon: Drawing, label: Str) {
  live is_in_hand = placing.tool == tool

  <button
    class="ghost small"
    aria-pressed={@is_in_hand}
    on.click={placing.choose(if @is_in_hand { none } else { tool })}
  >
    <Icon name={icon}/>{label}
  </button>
}

table instruction(tool: Tool) -> Str {
  :position               => "Click where the crane's center pin goes."
  :truck                  => "Click where the middle of its load will be."
  :hazard(:overhead_line) => "Click each pole, and the last one twice."
  :hazard(_)              => "Click each corner, and the last one twice."
}

pub view Prompt(tool: Tool) {
  <div class="prompt">
    <span role="status">{instruction(tool)}</span>
    if placing.traced.is_empty() {
      <button class="small" on.click={placing.put_in_middle()}>"Put it in the middle"</button>
    } else {
      <button class="small" disabled={not placing.can_finish} on.click={placing.finish()}>
        "Finish"
      </button>
    }
    <button class="small ghost" on.click={placing.cancel()}>"Cancel"</button>
  </div>
}

pub view Tracing() {
  spots = placing.traced.map(corner => Vector.of(corner))

  <polyline class="traced" points={svg.points(spots)}/>
  for i, spot in spots key i {
    <circle class="traced-corner" transform={svg.pinned(spot, camera.pixel)} r="4"/>
  }
}
