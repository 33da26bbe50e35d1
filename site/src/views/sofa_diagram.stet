// The sofa from the front and from the side, to scale, showing where each measurement is taken.
import ../drawing/bricks { camera_at, faces_of }
import ../drawing/upholstery { sofa_bricks }
import ../rules/pose { Pose }
import ../rules/sofa { Sofa }
import ./faces { Faces }

pub view SofaDiagram(sofa: Sofa) {
  shape = sofa.shape(:on) else return
  bricks = sofa_bricks(shape, shape.frame(Pose { x: 0, y: 0 }))
  width = F64(max(sofa.length + 20, max(sofa.depth, sofa.height) * 2))
  em = width / 24.0
  (end, front, top) = (F64(sofa.length) / 2.0, F64(sofa.depth) / 2.0, -F64(sofa.height))

  <svg
    viewBox="{-width / 2.0} {top - 3.0 * em} {width} {7.5 * em - 2.0 * top}"
    font-size={em}
    role="img"
    aria-label="The sofa from the front and the side"
  >
    <Faces faces={faces_of(bricks, camera_at(0.0, 0.0))}/>
    <Across from={-end} to={end} y={top - em}/>
    <g transform="translate(0 {4.0 * em - top})">
      <Faces faces={faces_of(bricks, camera_at(90.0, 0.0))}/>
      <Across from={-front} to={F64(sofa.back_thickness) - front} y={top - em}/>
      <g class="on-fabric">
        <Across from={-front} to={front} y={-F64(sofa.arm_height + sofa.leg_height()) / 2.0}/>
      </g>
      <Upward from={0.0} to={-top} x={-front - 3.0 * em}/>
      <Upward from={F64(sofa.leg_height())} to={-top} x={-front - em}/>
      <Upward from={0.0} to={F64(sofa.arm_height)} x={front + 2.0 * em}/>
    </g>
  </svg>
}

view Across(from: F64, to: F64, y: F64) {
  <path d="M{from} {y - 2.0}v4v-2H{to}v-2v4"/>
  <text class="dimension" x={(from + to) / 2.0} y={y} dy="-.4em">{(to - from).to_fixed(0)}</text>
}

view Upward(from: F64, to: F64, x: F64) {
  <g transform="rotate(-90)"><Across from={from} to={to} y={x}/></g>
}
