// The coordinates of a hazard's corners, or of a line's poles.
import fields
import icons
import extra/data_table { column }
import ../rules/edits
import ../rules/geometry { Vector }
import ../rules/job { Hazard }
import ../rules/point { Point }
import ../rules/units { Coordinate }
import ../state/work
import ./figures { FigureInput }
import ./icon_button { IconButton }
import ./ranges

data Corner { number: Int, east: Coordinate, north: Coordinate }
Corner is fields.Fields

pub view Corners(hazard: Hazard, on.save: Hazard) {
  live rows = List.filled_by(hazard.points.size, i => {
    Corner { number: i + 1, east: hazard.points[i].east, north: hazard.points[i].north }
  })

  live columns = [
    column("number", "Point", sortable: false, width: 48),
    column("east", "East (ft)", sortable: false, width: 96),
    column("north", "North (ft)", sortable: false, width: 96),
    data_table.actions_column("Add or remove", width: 76),
  ]
  live listing = data_table.table(@rows, row => "{row.number}", @columns, is_paged: false)

  fn move(row: Corner) {
    var next = copy hazard
    next.points[row.number - 1] = Point { east: row.east, north: row.north }
    on.save(next)
  }

  <data_table.Table
    table={@listing}
    label="Points"
    cards={false}
    class="compact"
    style.max-height="12rem"
  >
    view cell(row, name) {
      match name {
        "number" => "{row.number}"
        "east" => <FigureInput
          aria-label="Point {row.number} east"
          range={ranges.coordinate}
          value={row.east}
          on.change={move(Corner { ..row, east: value })}
        />
        "north" => <FigureInput
          aria-label="Point {row.number} north"
          range={ranges.coordinate}
          value={row.north}
          on.change={move(Corner { ..row, north: value })}
        />
        else => <CornerButtons hazard={hazard} corner={row.number - 1}/>
      }
    }
  </data_table.Table>
}

const no_offset = Vector { east: 0.0, north: 0.0 }

view CornerButtons(hazard: Hazard, corner: Size) {
  <IconButton
    icon={icons.plus}
    label="Add a point after this"
    disabled={corner >= hazard.edges().size}
    on.click={work.change(it => edits.pull(edit it, :hazard(hazard.id), :side(corner), no_offset))}
  />
  <IconButton
    icon={icons.x}
    label="Remove this point"
    disabled={hazard.points.size <= hazard.kind.fewest_points}
    on.click={work.change(it => edits.remove_corner(edit it, hazard.id, corner))}
  />
}
