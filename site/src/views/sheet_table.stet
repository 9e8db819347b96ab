// The figures for each lift on a printed sheet.
import fields
import extra/data_table { Query }
import ../rules/crane { Crane }
import ../rules/lift { Lift }
import ../rules/point { distance }
import ../rules/status { Status }
import ./words

data LiftCells {
  id: Int,
  step: Text,
  girder: Text,
  truck: Text,
  weight: Text,
  rigging: Text,
  load: Text,
  pickup_reach: Text,
  swing: Text,
  landing_reach: Text,
  worst: Text,
  capacity: Text,
  usage: Text,
  status: Text,
}

LiftCells is fields.Fields

const headings: List<(Text, Text)> = [
  ("step", "Step"), ("girder", "Girder"), ("truck", "Truck"), ("weight", "Weight"),
  ("rigging", "Rigging"), ("load", "Hook load"), ("pickup_reach", "Pickup"), ("swing", "Swing"),
  ("landing_reach", "Landing"), ("worst", "Worst moment"), ("capacity", "Capacity"),
  ("usage", "Used"), ("status", "Result"),
]

fn LiftCells.new(crane: Crane, lift: Lift) -> LiftCells {
  LiftCells {
    id: lift.girder.id,
    step: "{lift.step}",
    girder: lift.girder.name,
    truck: lift.truck.name,
    weight: words.pounds(lift.girder.weight),
    rigging: words.pounds(crane.rigging_for(lift.girder)),
    load: words.pounds(lift.rating.load),
    pickup_reach: words.feet(distance(lift.stand, lift.truck.center).high),
    swing: words.swing(lift),
    landing_reach: words.feet(distance(lift.stand, lift.girder.center).high),
    worst: words.worst_moment(crane, lift),
    capacity: words.capacity(lift.rating),
    usage: words.percent(lift.rating.usage()),
    status: Status.of(lift).label,
  }
}

pub view SheetTable(crane: Crane, lifts: [Lift]) {
  live rows = lifts.map(lift => LiftCells(crane, lift))
  live columns = headings.map(((name, label)) => {
    // Paper can't scroll, so these wrap if the table would be too wide.
    may_wrap = name is "girder" | "truck" | "worst"
    data_table.column(
      name,
      label,
      sortable: false,
      cell_class: if may_wrap { "wraps" } else { none },
    )
  })

  // Paper needs every row drawn, so they're all on one page of the table.
  live listing =
    data_table.table(@rows, row => "{row.id}", @columns, Query { page_size: lifts.size })

  <data_table.Table table={@listing} label="Lifts" cards={false}/>
}
