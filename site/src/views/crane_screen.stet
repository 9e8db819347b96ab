// The crane, its rigging and its load chart.
import icons { Icon }
import ../state/work
import ./chart_diagram { ChartDiagram }
import ./chart_table { ChartTable, NewRow, PasteDialog }
import ./figures { FigureField }
import ./ranges
import ./words

pub view CraneScreen() {
  var is_pasting = false

  live lifts = work.saved.girders.filter_map(girder => work.schedule.attempt_for(girder.id)?.lift)

  <div class="crane-screen">
    <section>
      <header>
        <h2>"Load chart"</h2>
        <button class="small" on.click={@is_pasting = true}>
          <Icon name={icons.clipboard_paste}/>"Paste a chart"
        </button>
      </header>
      <p class="muted">
        "A reach between two rows uses the lower capacity. A reach past either end fails."
      </p>
      if work.saved.has_rigging_change() {
        <p class="muted">"The heaviest girder shown is for a rigging change of 0."</p>
      }
      <ChartTable/>
      <NewRow/>
    </section>
    <section>
      <header><h2>"Crane and rigging"</h2></header>
      <CraneFields/>
      <h2 class="verdict">{words.verdict(work.schedule)}</h2>
      <ChartDiagram crane={work.saved.crane} lifts={@lifts}/>
    </section>
  </div>
  if @is_pasting { <PasteDialog on.close={@is_pasting = false}/> }
}

view CraneFields() {
  live least_rigging = work.saved.least_rigging()

  crane = work.saved.crane

  <div class="fields">
    <label class="whole-row">
      "Crane, boom and counterweight"
      <input value={crane.name} on.change={work.change(it => it.crane.name = value)}/>
    </label>
    <div>
      <FigureField
        label="Rigging (lb)"
        range={ranges.rigging(@least_rigging)}
        value={crane.rigging}
        aria-describedby="rigging-hint"
        on.change={figures.save_rigging(value, @least_rigging, () => {
          work.change(it => it.crane.rigging = value)
        })}
      />
      <small id="rigging-hint" class="muted">
        "Slings, shackles and spreader, added to every lift, with its girder's rigging change."
      </small>
    </div>
    <div>
      <FigureField
        label="Hook block (lb)"
        range={ranges.deduction}
        value={crane.hook_block}
        aria-describedby="hook-block-hint"
        on.change={work.change(it => it.crane.hook_block = value)}
      />
      <small id="hook-block-hint" class="muted">
        "With the hoist rope and the chart's other deductions."
      </small>
    </div>
    <div>
      <FigureField
        label="Limit (% of chart)"
        range={ranges.percent}
        value={crane.allowed_percent}
        aria-describedby="limit-hint"
        on.change={work.change(it => it.crane.allowed_percent = value)}
      />
      <small id="limit-hint" class="muted">"A lift that uses more than this fails."</small>
    </div>
    <div>
      <FigureField
        label="Footprint radius (ft)"
        range={ranges.length}
        value={crane.footprint}
        aria-describedby="footprint-hint"
        on.change={work.change(it => it.crane.footprint = value)}
      />
      <small id="footprint-hint" class="muted">
        "A circle that holds the mats and the tail swing."
      </small>
    </div>
  </div>
}
