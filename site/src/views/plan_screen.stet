// The main screen: the plan, with the results beside it.
import icons
import widgets/tabs
import ../rules/job { PositionChoice }
import ../state/camera
import ../state/placing
import ../state/selection
import ../state/work
import ./fewest { Fewest }
import ./icon_button { IconButton }
import ./inspector { Inspector }
import ./lift_list { LiftList }
import ./lift_panel { LiftPanel }
import ./order_list { OrderList }
import ./shading { ShadingKey }
import ./site_plan { SitePlan }
import ./toolbar { Prompt, Toolbar }
import ./words

table Listing | label: Str {
  by_position | "By position"
  in_order    | "In order"
}

var listing = Listing.by_position

pub view PlanScreen() {
  <div class="plan-screen">
    <Toolbar/>
    <div class="frame">
      <SitePlan/>
      if placing.tool is some(tool) { <Prompt tool={tool}/> } else { <ShadingKey/> }
      <ZoomButtons/>
    </div>
    <LiftPanel/>
    <aside aria-label="Results">
      <div class="results">
        <h2 class="verdict" aria-live="polite">{words.verdict(work.schedule)}</h2>
        if work.saved.girders.is_empty() {
          <p class="hint">
            "Start with a span of girders and a truck. The page then suggests where the crane could stand."
          </p>
        } else {
          <Fewest/>
        }
        <Lifts/>
      </div>
      if selection.item is some(item) {
        <Inspector item={item}/>
      } else {
        <p class="hint muted">
          "Drag a crane or a truck, and every lift is checked again. Click anything to edit it."
        </p>
      }
    </aside>
  </div>
}

view Lifts() {
  <label class="choice">
    "Choose positions by"
    <select value={work.saved.choice} on.change={work.change(it => it.choice = value)}>
      for choice in PositionChoice.all { <option value={choice.name}>{choice.label}</option> }
    </select>
  </label>
  <tabs.Tabs
    id="lifts"
    class="listings"
    aria-label="Lifts"
    items={Listing.all}
    selected={@listing}
    on.select={@listing = value}
  >
    view label(it) { {it.label} }
  </tabs.Tabs>
  <tabs.Panel id="lifts" class="listed">
    match @listing {
      :by_position => <LiftList/>
      :in_order => <OrderList/>
    }
  </tabs.Panel>
}

view ZoomButtons() {
  <div class="zoom">
    <IconButton icon={icons.plus} label="Zoom in" on.click={camera.zoom(1.4)}/>
    <IconButton icon={icons.minus} label="Zoom out" on.click={camera.zoom(1.0 / 1.4)}/>
    <IconButton icon={icons.maximize} label="Fit to the work" on.click={camera.show_all()}/>
  </div>
}
