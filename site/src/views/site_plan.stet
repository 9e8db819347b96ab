// The plan on the screen.
import page
import extra/gestures
import ../rules/job { Girder }
import ../rules/lift
import ../state/camera
import ../state/work
import ./shapes { Compass, GirderShape, HazardLabel, HazardShape, PositionShape, TruckShape }
import ./svg
import ./words

pub view SitePlan() {
  var pointers = gestures.Pointers.new()

  task measure {
    await page.watch_rect("#plan", found => {
      if found is some(box) { camera.resize(box.width, box.height) }
    })
  }

  <svg
    id="plan"
    role="group"
    aria-label="Site plan"
    viewBox={svg.view_box(camera.visible)}
    on.pointerdown={@pointers.press(event)}
    on.pointermove={if @pointers.move(event) is some(motion) { camera.follow(motion) }}
    on.pointerup={@pointers.lift(event)}
    on.pointercancel={@pointers.cancel(event)}
    on.wheel.prevent={camera.follow(gestures.wheel(event, always_zooms: true))}
  >
    <shapes.GraphPaper shown={camera.visible} pixel={camera.pixel}/>
    for hazard in work.current.hazards { <HazardShape hazard={hazard}/> }
    for hazard in work.current.hazards {
      <HazardLabel hazard={hazard} shown={camera.visible} pixel={camera.pixel}/>
    }
    for truck in work.current.trucks {
      <TruckShape
        truck={truck}
        trailer_length={work.current.trailer_length(truck)}
        pixel={camera.pixel}
      />
    }
    for girder in work.current.girders {
      <GirderShape girder={girder} tone={tone_of(girder)} pixel={camera.pixel}/>
    }
    for position in work.current.positions {
      <PositionShape
        position={position}
        footprint={work.current.crane.footprint}
        can_stand={lift.footing_faults(work.current, position.center).is_empty()}
        pixel={camera.pixel}
      />
    }
    <Compass shown={camera.visible} pixel={camera.pixel}/>
  </svg>
}

fn tone_of(girder: Girder) -> HtmlName {
  attempt = work.plan.attempt_for(girder.id) else return "unliftable"
  if attempt.lift.passes() { words.tone(attempt.position) } else { "unliftable" }
}
