// The plan on the screen.
import page
import extra/gestures
import ../state/camera
import ../state/placing
import ../state/playback
import ../state/pointer
import ../state/selection
import ../state/work
import ./pieces { Handles, Piece }
import ./shading { ProposedMarks, Shading }
import ./shapes { Compass, GirderShape, HazardLabel, HazardShape, PositionShape, Stage, TruckShape }
import ./svg
import ./sweep_shapes { Hoisted, HookPath, Trail }
import ./toolbar { Tracing }
import ./words

pub view SitePlan() {
  task measure {
    await page.watch_rect("#plan", found => {
      if found is some(box) { camera.resize(box.width, box.height) }
    })
  }

  <svg
    id="plan"
    class.placing={placing.tool is not none}
    role="group"
    aria-label="Site plan"
    tabindex="0"
    viewBox={svg.view_box(camera.visible)}
    on.mousedown={pieces.focus_plan(event)}
    on.keydown={
      if selection.item is none { camera.press(event) } else { pieces.nudge_by_key(event) }
    }
    on.pointerdown={await pointer.press(event)}
    on.pointermove={pointer.move(event)}
    on.pointerup={pointer.release(event)}
    on.pointercancel={pointer.cancel(event)}
    on.wheel.prevent={camera.follow(gestures.wheel(event, always_zooms: true))}
  >
    <shapes.GraphPaper shown={camera.visible} pixel={camera.pixel}/>
    <Shading/>
    <Hazards/>
    <TrucksAndGirders/>
    <Positions/>
    <ShownLift/>
    <ProposedMarks/>
    for position in work.current.positions {
      <shapes.PositionTag position={position} pixel={camera.pixel}/>
    }
    if selection.item is some(item) { <Handles item={item}/> }
    <Tracing/>
    <Compass shown={camera.visible} pixel={camera.pixel}/>
  </svg>
}

view Hazards() {
  for hazard in work.current.hazards.sorted_by(it => Int(it.kind)) {
    <Piece item={:hazard(hazard.id)}><HazardShape hazard={hazard}/></Piece>
  }
  for hazard in work.current.hazards {
    <HazardLabel hazard={hazard} shown={camera.visible} pixel={camera.pixel}/>
  }
}

view TrucksAndGirders() {
  for truck in work.current.trucks {
    length = work.current.trailer_length(truck)
    <Piece item={:truck(truck.id)}>
      <TruckShape truck={truck} trailer_length={length} pixel={camera.pixel}/>
    </Piece>
  }
  for i, girder in work.current.girders {
    <Piece item={:girder(girder.id)}>
      <GirderShape
        girder={girder}
        tone={words.girder_tone(work.schedule, girder)}
        pixel={camera.pixel}
        stage={stage_of(i + 1, playback.attempt?.lift.step)}
      />
    </Piece>
  }
}

fn stage_of(step: Int, shown: Int?) -> Stage? {
  now = try shown
  if step < now { :in_place } else if step > now { :to_come } else { none }
}

view Positions() {
  for position in work.current.positions {
    <Piece item={:position(position.id)}>
      <PositionShape job={work.current} position={position}/>
    </Piece>
  }
}

view ShownLift() {
  lift = playback.attempt?.lift else return

  <g class="shown-lift {words.girder_tone(work.schedule, lift.girder)}">
    <Trail lift={lift}/>
    <HookPath lift={lift} pixel={camera.pixel}/>
    <Hoisted
      lift={lift}
      progress={playback.progress}
      footprint={F64(work.current.crane.footprint)}
      pixel={camera.pixel}
    />
  </g>
}
