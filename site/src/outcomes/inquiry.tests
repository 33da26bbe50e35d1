import ../rules/fixtures { loveseat, two_rooms }
import ../rules/home { Door }
import ../rules/pose { Pose }

const squeeze = Project { home: two_rooms(92, hinge: :near), sofa: loveseat }

// Straight from the porch to the den, which needs the door off.
const straight = List.filled_by(100, i => Pose { x: 100 + 3 * i, y: 76 })

fn verdict(allowed: Allowed, poses: [Pose]) -> Status {
  Inquiry.searched(squeeze, allowed, Proposal { legs: :on, poses }).status(squeeze, Typing())
}

test "a search that cheats has found no route" {
  expect verdict(Allowed {}, straight) == :found
  expect verdict(Allowed { doors_off: false }, straight) == :not_found
  expect verdict(Allowed {}, []) == :not_found
  expect verdict(Allowed {}, straight[..50]) == :not_found
  expect verdict(Allowed {}, [Pose { x: 480, y: 76 }]) == :not_found
  expect verdict(Allowed {}, straight[..10] + straight[95..]) == :not_found
}

test "two narrow doorways make one wide one only if they're side by side, as double doors are" {
  (width, status) = each((46, Status.found), (47, Status.not_found), (70, Status.not_found))
  var doubled = Project { ..squeeze, home: two_rooms(width) }
  doubled.home.doors.push(Door { ..doubled.home.doors[0], offset: 122 - width })
  inquiry = Inquiry.searched(doubled, Allowed {}, Proposal { legs: :on, poses: straight })
  expect inquiry.status(doubled, Typing()) == status
}
