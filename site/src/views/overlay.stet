// What both pictures draw of a route.
import ../drawing/bricks { outline }
import ../drawing/lettering { clear_offset }
import ../rules/blocks { mm_per_cm }
import ../rules/rect { Rect }
import ../rules/vector { Frame, Vector }
import ../state/stage

pub view Trail(camera: Frame, em: F64) {
  spots = stage.overlay.trail.map(
    pose => Vector(F64(pose.x), F64(pose.y), F64(pose.z)).times(F64(mm_per_cm))
  )

  if spots.size < 2 { return }
  <polyline
    class="trail"
    points={outline(camera, spots)}
    stroke-width={em / 6.0}
    stroke-dasharray="0 {em / 2.5}"
  />
}

pub view Marker(camera: Frame, em: F64, avoiding: List<Rect> = []) {
  mark = stage.overlay.mark else return
  at = camera.local(mark.spot).times(0.1).rounded()
  (x, y) = clear_offset((at.x, at.y), mark.label, em, avoiding)

  <g class="mark" transform="translate({at.x} {at.y})" font-size={em * 0.8} stroke-width={em / 7.0}>
    <circle r={em * 0.6}/>
    <text x={x} y={y}>{mark.label}</text>
  </g>
}
