import ../drawing/bricks { Face }

pub view Faces(faces: List<Face>) {
  for index, face in faces key index {
    <polygon class="made-of-{face.material.name} shade-{face.shade}" points={face.points}/>
  }
}
