// The figures for each lift on a printed sheet.
import fields
import extra/data_table { Query }
import ../rules/crane { Crane }
import ../rules/lift { Lift }
import ../rules/point { distance }
import ../rules/status { Status }
import ./words

data Line {
  id: Int,
  step: Text,
  girder: Text,
  truck: Text,
  weight: Text,
  rigging: Text,
  load: Text,
  pickup: Text,
  swing: Text,
  landing: Text,
  worst: Text,
  capacity: Text,
  usage: Text,
  status: Text,
}

Line is fields.Fields

const headings: List<(Text, Text)> = [
  ("step", "Step"), ("girder", "Girder"), ("truck", "Truck"), ("weight", "Weight"),
  ("rigging", "Rigging"), ("load", "Hook load"), ("pickup", "Pickup"), ("swing", "Swing"),
  ("landing", "Landing"), ("worst", "Worst moment"), ("capacity", "Capacity"), ("usage", "Used"),
  ("status", "Result"),
]

fn Line.new(rig: Crane, one: Lift) -> Line {
  Line {
    id: one.girder.id,
    step: "{one.step}",
    girder: one.girder.name,
    truck: one.truck.name,
    weight: words.pounds(one.girder.weight),
    rigging: words.pounds(rig.rigging_for(one.girder)),
    load: words.pounds(one.rating.load),
    pickup: words.feet(distance(one.stand, one.truck.center).high),
    swing: words.swing(one),
    landing: words.feet(distance(one.stand, one.girder.center).high),
    worst: words.worst_moment(rig, one),
    capacity: words.capacity(one.rating),
    usage: words.percent(one.rating.usage()),
    status: Status.of(one).label,
  }
}

pub view SheetTable(rig: Crane, lifts: [Lift]) {
  live lines = lifts.map(one => Line(rig, one))
  live columns = headings.map(((name, label)) => {
    // Paper can't scroll, so these wrap if the table would be too wide.
    may_wrap = name is "girder" | "truck" | "worst"
    data_table.column(
      name,
      label,
      sortable: false,
      cell_class: if may_wrap { "wraps" } else { none },
    )
  })

  // Paper needs every row drawn, so they're all on one page of the table.
  live listing =
    data_table.table(@lines, line => "{line.id}", @columns, Query { page_size: lifts.size })

  <data_table.Table table={@listing} label="Lifts" cards={false}/>
}
