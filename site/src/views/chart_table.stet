// The load chart's rows, and the ways to enter them.
import fields
import icons
import router
import extra/data_table { column }
import widgets/dialog
import ../rules/chart { Row }
import ../rules/chart_text { Problem }
import ../rules/units { Length, Pounds }
import ../state/work
import ./figures { FigureInput, FormField }
import ./icon_button { IconButton }
import ./ranges
import ./words

data ChartCells { reach: Length, capacity: Pounds, heaviest: Int }
ChartCells is fields.Fields

pub view ChartTable() {
  live rows = work.saved.crane.chart.rows.map(row => {
    ChartCells {
      reach: row.reach,
      capacity: row.capacity,
      heaviest: work.saved.crane.heaviest_girder(row.capacity),
    }
  })

  live columns = [
    column("reach", "Reach", sortable: false, width: 76),
    column("capacity", "Capacity (lb)", sortable: false, width: 104),
    column("heaviest", "Heaviest girder", sortable: false, width: 116),
    data_table.actions_column("Removal", width: 48),
  ]
  live listing = data_table.table(@rows, row => "{row.reach}", @columns, is_paged: false)

  <data_table.Table
    table={@listing}
    label="Load chart"
    empty="The chart has no rows, so nothing can be lifted."
    cards={false}
    class="compact chart-rows"
    style.max-height="34rem"
  >
    view cell(row, name) { <Cell row={row} name={name}/> }
  </data_table.Table>
}

view Cell(row: ChartCells, name: Str) {
  match name {
    "reach" => "{words.feet(row.reach)}"
    "capacity" => <FigureInput
      aria-label="Capacity at {row.reach} ft"
      range={ranges.pounds}
      value={row.capacity}
      on.change={work.change(it => it.crane.chart.set(Row { reach: row.reach, capacity: value }))}
    />
    "heaviest" => <span class="heaviest">
      if row.heaviest > 0 { {words.pounds(row.heaviest)} } else { "None" }
    </span>
    else => <IconButton
      icon={icons.x}
      label="Remove this row"
      on.click={work.change(it => it.crane.chart.remove(row.reach))}
    />
  }
}

// These outlast their forms, which a stray key or click can take away.
var new_reach: Length? = none
var new_capacity: Pounds? = none
var typed_rows = ""

task guard_drafts {
  run while @new_reach is not none or @new_capacity is not none or not @typed_rows.is_blank()

  await router.ask_before_leaving("Leave without adding those rows to the chart?")
}

pub view NewRow() {
  live is_listed = @new_reach is some(typed) and work.saved.crane.chart.has_row_at(typed)

  fn add() {
    row = Row { reach: @new_reach else return, capacity: @new_capacity else return }
    work.change(it => it.crane.chart.set(row))
    (@new_reach, @new_capacity) = (none, none)
    Window.focus("new-reach")
  }

  <form class="fields" on.submit={add()}>
    <FormField label="New reach (ft)" range={ranges.length} value={edit @new_reach} id="new-reach"/>
    <FormField label="Its capacity (lb)" range={ranges.pounds} value={edit @new_capacity}/>
    <button>
      if @is_listed { "Replace row" } else { "Add row" }
    </button>
  </form>
}

pub view PasteDialog(on.close) {
  var problem: Problem? = none

  fn clear_and_close() {
    @typed_rows = ""
    on.close()
  }

  fn accept() {
    pasted = chart_text.read(@typed_rows) catch found {
      @problem = found
      return
    }

    work.change(it => it.crane.chart = copy pasted)
    clear_and_close()
  }

  <dialog.Dialog aria-label="Paste a load chart" on.close={on.close()}>
    <form on.submit={accept()}>
      <h2>"Paste a load chart"</h2>
      <p class="muted">
        "Give each row a line, with its reach in feet and then its capacity in pounds. Two columns from a spreadsheet will do."
      </p>
      <textarea
        aria-label="Rows"
        autofocus
        style.min-height="12rem"
        placeholder="20   330,000\n25   285,000"
        value={edit @typed_rows}
        on.input={@problem = none}
      ></textarea>
      if @problem is some(found) { <p class="alert danger" role="alert">{explain(found)}</p> }
      <footer>
        <button type="button" on.click={clear_and_close()}>"Cancel"</button>
        <button class="primary">"Replace the chart"</button>
      </footer>
    </form>
  </dialog.Dialog>
}

fn explain(problem: Problem) -> Text {
  match problem {
    :empty => "There are no rows here yet."
    :bad_line(number) => "Line {number} isn't a reach in feet and a capacity in whole pounds."
    :repeated_reach(number) => "Line {number} repeats an earlier reach."
    :other_unit(word) => "The chart must be in feet and pounds, but its heading has “{word}”."
  }
}
