// Shows on the plan where the search found that the crane can work from.
import ../rules/geometry { Vector }
import ../rules/survey { Strip }
import ../state/camera
import ../state/playback
import ../state/search
import ../state/work
import ./svg

type Mode = any_girder | shown_girder | off

var mode = Mode.any_girder

live girder = playback.attempt?.lift.girder
live girder_index = work.saved.girders.find_where(it => it.id == @girder?.id)

live most_lifted = search.surveyed?.strips.map(strip => strip.lifted_count()).max() else 1

// One path of strips for each depth of shade, in percent.
live layers = draw_layers()

fn draw_layers() -> Map<Int, Text> {
  var paths = Map<Int, Text>()
  ground = search.surveyed else return paths
  side = ground.spacing
  for strip in ground.strips {
    percent = depth(strip)
    if percent == 0 { continue }
    length = side * F64(strip.spot_count)
    corner = Vector.of(strip.first).plus(Vector { east: -side / 2.0, north: side / 2.0 })
    paths.get_or_insert(percent, "").add("M{svg.pair(corner)}h{length}v{side}h-{length}z")
  }

  paths
}

fn depth(strip: Strip) -> Int {
  match @mode {
    :any_girder => (100 * strip.lifted_count()).ceil_div(@most_lifted)
    :shown_girder => if @girder_index is some(i) and strip.can_set[i] { 100 } else { 0 }
    :off => 0
  }
}

pub view Shading() {
  for percent, path in @layers {
    <path class="shade" d={path} opacity={F64(percent) * 0.0055}/>
  }
}

pub view ProposedMarks() {
  found = search.proposal else return

  for i, center in found.centers key i {
    <g class="proposed" transform={svg.pinned(Vector.of(center), camera.pixel)}><Target/></g>
  }
}

view Target() { <path class="target" d="M0-7 7 0 0 7-7 0z"/> }

pub view ShadingKey() {
  <div class="key">
    <span class="swatch"></span>
    <select aria-label="Shading" value={edit @mode}>
      <option value="any_girder">"Where the crane can work (darker sets more)"</option>
      <option value="shown_girder">
        "Where it can set {@girder?.name else "the girder on show"}"
      </option>
      <option value="off">"No shading"</option>
    </select>
    <svg class="wide-only" viewBox="-8 -8 16 16" aria-hidden="true"><Target/></svg>
    <span class="wide-only">"Suggested"</span>
  </div>
}
