// What the two pictures show.
import ../drawing/bricks { Brick }
import ../drawing/upholstery { sofa_bricks }
import ../rules/pose { Stance }
import ../search/places { starting_poses }
import ./project

pub data Scene { sofa: List<Brick> = [], doors_off: List<Size> = [] }

pub var is_plan_large = false

pub live scene = waiting_scene(project.current)

pub fn swap_pictures() { @is_plan_large = not @is_plan_large }

fn waiting_scene(current: project.Project) -> Scene {
  shape = current.sofa.shape(:on) else return Scene {}
  pose = starting_poses(current.home, shape, Stance.all).first() else return Scene {}
  Scene { sofa: sofa_bricks(shape, shape.frame(pose)) }
}
