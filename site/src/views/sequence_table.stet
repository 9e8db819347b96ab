// The whole order of erection on the summary sheet, divided into setups.
import fields
import extra/data_table { Query }
import ../rules/schedule { Step }
import ./words

data StepCells {
  step: Text,
  girder: Text,
  position: Text = "",
  truck: Text = "",
  usage: Text = "",
  heading: Text? = none,
}

StepCells is fields.Fields

const headings: List<(Text, Text)> = [
  ("step", "Step"), ("girder", "Girder"), ("position", "Position"), ("truck", "Truck"),
  ("usage", "Share of the chart"),
]

fn StepCells.new(step: Step) -> StepCells {
  unset = StepCells { step: "{step.number}", girder: step.girder.name, position: "Unliftable" }
  attempt = step.set else return unset
  StepCells {
    ..unset,
    position: attempt.position.name,
    truck: attempt.lift.truck.name,
    usage: words.percent(attempt.lift.rating.usage()),
    heading: step.begins_setup.map(setup => "Setup {setup}, at position {attempt.position.name}"),
  }
}

pub view SequenceTable(steps: [Step]) {
  live rows = steps.map(step => StepCells(step))
  live columns = headings.map(((name, label)) => data_table.column(name, label, sortable: false))

  // Paper needs every row drawn, so they're all on one page of the table.
  live listing = data_table.table(@rows, row => row.step, @columns, Query { page_size: steps.size })

  <data_table.Table table={@listing} label="Sequence" cards={false} class="sequence">
    view row(index, row) {
      if row.record.heading is some(heading) {
        <tr class="setup"><th colspan={headings.size}>{heading}</th></tr>
      }
      <data_table.TableRow
        table={@listing}
        index={index}
        row={row}
        class.unset={row.record.truck.is_empty()}
      />
    }
  </data_table.Table>
}
