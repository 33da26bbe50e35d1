import ../rules/fixtures { box, two_rooms }
import ../rules/home { Area, Stairs }

test "steering doesn't begin on a tread, even if it's level with a platform in the first room" {
  var home = two_rooms(100)
  porch = copy home.rooms[0]
  home.rooms.push(Area { ..porch, stairs: Stairs { up: :east, steps: 1, rise: 20 } })
  home.rooms.push(Area { ..porch, width: 10, level: 20 })
  expect Attempt.begin(Project { home, sofa: box }, :on, 0) is none
  home.rooms[3].width = 200
  expect Attempt.begin(Project { home, sofa: box }, :on, 0)?.so_far.last().z == 20
}
