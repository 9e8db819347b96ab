// The plan on a printed sheet.
import ../rules/geometry { Bounds, Vector }
import ../rules/schedule { Group }
import ../rules/worst_moment { WorstMoment }
import ../state/work
import ./shapes {
  Compass, GirderShape, HazardLabel, HazardShape, PositionShape, PositionTag, TruckShape,
}
import ./svg
import ./sweep_shapes { Hoisted, HookPath, Trail }
import ./words

// The drawing's size on paper, in pixels.
const width = 720.0
const height = 380.0

// With a group, it shows just that position and its lifts, and the bridge as it stands at the last
// of them. With none, it shows the whole job.
pub view SheetPlan(group: read Group?) {
  live wanted =
    (if group is some(only) { extent_of(only) } else { work.saved.extent() })?.grown(30.0)
  live positions = if group is some(only) { [only.position].list() } else { work.saved.positions }

  box = @wanted else return
  pixel = max(box.width() / width, box.height() / height)
  shown = geometry.centered_box(box.middle(), width * pixel, height * pixel)

  <svg class="sheet-plan" viewBox={svg.view_box(shown)} role="img" aria-label="Site plan">
    <Site group={group} shown={shown} pixel={pixel}/>
    for position in @positions { <PositionShape job={work.saved} position={position}/> }
    if group is some(only) { <Lifts group={only} pixel={pixel}/> }
    for position in @positions { <PositionTag position={position} pixel={pixel}/> }
    <Compass shown={shown} pixel={pixel}/>
  </svg>
}

fn extent_of(group: Group) -> Bounds? {
  beams = group.lifts.flat_map(lift => List.filled_by(5, i => lift.sweep.beam(F64(i) / 4.0)))
  geometry.bounds(beams.flat_map(beam => [beam.from, beam.to]) + [Vector.of(group.position.center)])
}

view Site(group: read Group?, shown: Bounds, pixel: F64) {
  for hazard in work.saved.hazards.sorted_by(it => Int(it.kind)) { <HazardShape hazard={hazard}/> }
  for hazard in work.saved.hazards {
    <HazardLabel hazard={hazard} shown={shown} pixel={pixel}/>
  }
  for truck in work.saved.trucks {
    <TruckShape truck={truck} trailer_length={work.saved.trailer_length(truck)} pixel={pixel}/>
  }
  for girder in work.saved.girders[..group?.lifts.last()?.step else work.saved.girders.size] {
    is_elsewhere = group is some(only) and not only.lifts.any(it => it.girder.id == girder.id)
    <GirderShape
      girder={girder}
      tone={if is_elsewhere { "faint" } else { words.girder_tone(work.schedule, girder) }}
      pixel={pixel}
    />
  }
}

view Lifts(group: Group, pixel: F64) {
  governing = group.governing() else return
  crane = work.saved.crane

  <g class={words.tone(group.position)}>
    <Trail lift={governing}/>
    for lift in group.lifts key lift.girder.id { <HookPath lift={lift} pixel={pixel}/> }
    <Hoisted
      lift={governing}
      progress={WorstMoment(crane, governing).progress}
      footprint={F64(crane.footprint)}
      pixel={pixel}
    />
  </g>
}
