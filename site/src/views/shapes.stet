// The things on the plan, as both the screen and the sheets draw them. `pixel` is how many feet one
// pixel spans.
import ../rules/footing
import ../rules/geometry { Bounds, Segment, Vector }
import ../rules/job { Girder, Hazard, Job, Position, Truck, tractor_length, truck_width }
import ../rules/units { Length }
import ./svg
import ./words

pub view Label(at: Vector, pixel: F64, text: Str) {
  <text class="label" transform={svg.pinned(at, pixel)}>{text}</text>
}

pub view HazardShape(hazard: Hazard) {
  live outline = svg.points(hazard.points.map(corner => Vector.of(corner)))

  // A round stroke covers exactly the ground that's within half its width of the outline.
  live band = 2.0 * F64(hazard.margin)

  <g class="hazard {hazard.kind.name}">
    if hazard.kind.is_area {
      <polygon class="margin" points={@outline} stroke-width={@band}/>
      <polygon class="ground" points={@outline}/>
    } else {
      <polyline class="margin" points={@outline} stroke-width={@band}/>
      <polyline class="grab" points={@outline}/>
      <polyline class="wire" points={@outline}/>
      for i, pole in hazard.points key i {
        <circle class="pole" cx={F64(pole.east)} cy={-F64(pole.north)} r="1.5"/>
      }
    }
  </g>
}

// A hazard may be mostly out of sight, so its name goes on a part that's shown.
pub view HazardLabel(hazard: Hazard, shown: Bounds, pixel: F64) {
  if hazard.kind.is_area {
    extent = geometry.bounds(hazard.points.map(corner => Vector.of(corner))) else return
    part = extent.overlap(shown)
    north = min(part.south + 55.0 * pixel, part.middle().north)
    chord = geometry.first_chord(hazard.edges(), north) else return
    turn = if chord.to.east - chord.from.east < 80.0 * pixel { -90 } else { 0 }
    <text class="label place" transform="{svg.pinned(chord.middle(), pixel)} rotate({turn})">
      {hazard.name}
    </text>
  } else {
    middles = hazard.edges().map(edge => edge.middle())
    nearest = middles.min_by(middle => middle.distance_to(shown.middle())) else return
    <text class="label" transform={svg.pinned(nearest, pixel)} y="-16">
      "{hazard.name}, keep {words.feet(hazard.margin)} clear"
    </text>
  }
}

pub view TruckShape(truck: Truck, trailer_length: Length, pixel: F64) {
  (half, side) = (F64(trailer_length) / 2.0, truck_width / 2.0)

  <g class="truck" transform={svg.posed(truck.center, truck.azimuth)}>
    for i, axle in [2.0 - half, 7.0 - half, half - 5.0, half, half + 14.0] key i {
      <rect class="wheels" x={axle} y={-side} width="3.6" height={truck_width} rx="0.6"/>
    }
    <rect class="body" x={-half} y="-3.2" width={2.0 * half + 8.0} height="6.4" rx="0.8"/>
    <rect class="cab" x={half + 7.0} y="-3.8" width={tractor_length - 7.0} height="7.6" rx="2"/>
    <rect class="wheels" x={half + 13.0} y="-3" width="1.6" height="6" rx="0.6"/>
    <circle class="wheels" r="1"/>
  </g>
  <Label
    at={Vector.of(truck.center).moved(0.0, -side - 14.0 * pixel)}
    pixel={pixel}
    text={truck.name}
  />
}

// Whether a girder is set before or after the lift that's on show.
pub type Stage = in_place | to_come

// `tone` is its position's color, "unliftable", or "faint" if it belongs to another sheet.
pub view GirderShape(girder: Girder, tone: HtmlName, pixel: F64, stage: Stage? = none) {
  (length, width) = (F64(girder.length), F64(girder.width))

  <g class="girder {tone}" class.in-place={stage == :in_place} class.to-come={stage == :to_come}>
    <rect
      transform={svg.posed(girder.center, girder.azimuth)}
      x={-length / 2.0}
      y={-width / 2.0}
      width={length}
      height={width}
    />
    <GirderLabel girder={girder} beam={girder.seated()} pixel={pixel}/>
  </g>
}

// The name goes near the end that's farther southwest, if there's room for it.
pub view GirderLabel(girder: Girder, beam: Segment, pixel: F64) {
  if F64(girder.length) < 70.0 * pixel { return }

  is_reversed = beam.from.east + beam.from.north > beam.to.east + beam.to.north
  share = if is_reversed { 0.86 } else { 0.14 }

  <Label at={beam.from.toward(beam.to, share)} pixel={pixel} text={girder.name}/>
}

pub view PositionShape(job: Job, position: Position) {
  footprint = job.crane.footprint
  can_stand = footing.lasting_faults(job, position.center).is_empty()
  center = Vector.of(position.center)

  <g class="position {words.tone(position)}" class.blocked={not can_stand}>
    <circle class="footprint" cx={center.east} cy={-center.north} r={F64(footprint)}/>
    <g class="outriggers" transform={svg.pinned(center, F64(footprint) / 10.0)}>
      <path d="M-5.5-5.5 5.5 5.5M5.5-5.5-5.5 5.5"/>
      <path d="M-6.5-6.5h2v2h-2zM4.5-6.5h2v2h-2zM-6.5 4.5h2v2h-2zM4.5 4.5h2v2h-2z"/>
    </g>
  </g>
}

// It's apart from the shape, so that it can go on top of the boom.
pub view PositionTag(position: Position, pixel: F64) {
  half = 7.0 + 4.0 * F64(position.name.char_count())

  <g class="tag {words.tone(position)}" transform={svg.pinned(Vector.of(position.center), pixel)}>
    <rect x={-half} y="-11" width={2.0 * half} height="22" rx="11"/>
    <text>{position.name}</text>
  </g>
}

// The length of the scale bar, and of the graph paper's squares.
fn round_length(pixel: F64) -> Int {
  [5, 10, 20, 50, 100, 200, 500, 1000].first_where(feet => F64(feet) > 45.0 * pixel) else 5000
}

pub view GraphPaper(shown: Bounds, pixel: F64) {
  <path class="graph-paper" d={svg.grid_lines(shown, F64(round_length(pixel)))}/>
}

// A north arrow and a scale bar, in the southwest corner of what's shown.
pub view Compass(shown: Bounds, pixel: F64) {
  length = round_length(pixel)
  bar = F64(length) / pixel

  <g class="compass" transform={svg.pinned(Vector { east: shown.west, north: shown.south }, pixel)}>
    <path class="arrow" d="M22-38l6 22-6-5-6 5z"/>
    <text class="label" x="22" y="-47">"N"</text>
    <path class="bar" d="M44-22v6h{bar}v-6"/>
    <text class="label" x={44.0 + bar / 2.0} y="-27">"{length} ft"</text>
  </g>
}
