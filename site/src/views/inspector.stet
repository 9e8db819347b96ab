// The exact figures for whatever is selected on the plan.
import icons
import ../rules/edits { Item }
import ../rules/job { Girder, Hazard, Position, Truck }
import ../rules/point { Point }
import ../state/selection
import ../state/work
import ./corners { Corners }
import ./figures { FigureField }
import ./icon_button { IconButton }
import ./ranges

pub view Inspector(item: Item) {
  <section class="inspector" aria-label="Selected">
    <header>
      <h2>{edits.name_of(work.current, item) else ""}</h2>
      <IconButton icon={icons.trash} label="Remove" on.click={selection.remove()}/>
      <IconButton icon={icons.x} label="Close" on.click={selection.pick(none)}/>
    </header>
    <div class="fields">
      for i, girder in work.current.girders {
        if item != :girder(girder.id) { continue }
        <GirderFields girder={girder} on.save={work.change(it => it.girders[i] = value)}/>
      }
      for i, truck in work.current.trucks {
        if item != :truck(truck.id) { continue }
        <TruckFields truck={truck} on.save={work.change(it => it.trucks[i] = value)}/>
      }
      for i, position in work.current.positions {
        if item != :position(position.id) { continue }
        <PositionFields position={position} on.save={work.change(it => it.positions[i] = value)}/>
      }
      for i, hazard in work.current.hazards {
        if item != :hazard(hazard.id) { continue }
        <HazardFields hazard={hazard} on.save={work.change(it => it.hazards[i] = value)}/>
      }
    </div>
  </section>
}

view GirderFields(girder: Girder, on.save: Girder) {
  live least_change = work.saved.crane.least_rigging_change()

  <label>
    "Name" <input value={girder.name} on.change={on.save(Girder { ..girder, name: value })}/>
  </label>
  <FigureField
    label="Length (ft)"
    range={ranges.length}
    value={girder.length}
    on.change={on.save(Girder { ..girder, length: value })}
  />
  <FigureField
    label="Width (ft)"
    range={ranges.length}
    value={girder.width}
    on.change={on.save(Girder { ..girder, width: value })}
  />
  <FigureField
    label="Weight (lb)"
    range={ranges.pounds}
    value={girder.weight}
    on.change={on.save(Girder { ..girder, weight: value })}
  />
  <div class="double">
    <FigureField
      label="Rigging change (lb)"
      range={ranges.rigging(@least_change)}
      value={girder.rigging_change}
      on.change={figures.save_rigging(value, @least_change, () => {
        on.save(Girder { ..girder, rigging_change: value })
      })}
    />
  </div>
  <CenterFields center={girder.center} on.save={on.save(Girder { ..girder, center: value })}/>
  <FigureField
    label="Azimuth (°)"
    range={ranges.azimuth}
    value={girder.azimuth}
    on.change={on.save(Girder { ..girder, azimuth: value })}
  />
  <Choice
    label="Comes on"
    options={work.saved.trucks.map(it => (it.id, Text(it.name)))}
    chosen={girder.truck}
    on.change={on.save(Girder { ..girder, truck: value })}
  />
  <Choice
    label="Set from"
    options={work.saved.positions.map(it => (it.id, Text(it.name)))}
    chosen={girder.position}
    on.change={on.save(Girder { ..girder, position: value })}
  />
}

view Choice(label: Str, options: [(Int, Text)], chosen: Int?, on.change: Int?) {
  <label>
    {label}
    <select value={chosen} on.change={on.change(value)}>
      <option value="">"The best"</option>
      for (id, name) in options key id { <option value={id}>{name}</option> }
    </select>
  </label>
}

view TruckFields(truck: Truck, on.save: Truck) {
  <label>
    "Name" <input value={truck.name} on.change={on.save(Truck { ..truck, name: value })}/>
  </label>
  <CenterFields center={truck.center} on.save={on.save(Truck { ..truck, center: value })}/>
  <FigureField
    label="Azimuth (°)"
    range={ranges.azimuth}
    value={truck.azimuth}
    on.change={on.save(Truck { ..truck, azimuth: value })}
  />
}

view PositionFields(position: Position, on.save: Position) {
  <label>
    "Name" <input value={position.name} on.change={on.save(Position { ..position, name: value })}/>
  </label>
  <CenterFields center={position.center} on.save={on.save(Position { ..position, center: value })}/>
}

view CenterFields(center: Point, on.save: Point) {
  <FigureField
    label="East (ft)"
    range={ranges.coordinate}
    value={center.east}
    on.change={on.save(Point { ..center, east: value })}
  />
  <FigureField
    label="North (ft)"
    range={ranges.coordinate}
    value={center.north}
    on.change={on.save(Point { ..center, north: value })}
  />
}

view HazardFields(hazard: Hazard, on.save: Hazard) {
  <div class="double">
    <label>
      "Name" <input value={hazard.name} on.change={on.save(Hazard { ..hazard, name: value })}/>
    </label>
  </div>
  <FigureField
    label={if hazard.kind.is_area { "Setback (ft)" } else { "Clearance (ft)" }}
    range={ranges.margin}
    value={hazard.margin}
    on.change={on.save(Hazard { ..hazard, margin: value })}
  />
  <div class="whole-row"><Corners hazard={hazard} on.save={on.save(value)}/></div>
}
