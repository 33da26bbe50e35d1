import ./pose { Attitude }
import ./route { Route }
import ./sofa { Legs }

// What the movers are willing to do.
pub data Allowed {
  on_back: Bool = true,
  on_end: Bool = true,
  legs_off: Bool = true,
  doors_off: Bool = true,
  lift: Bool = true,
}

pub fn Allowed.permits(self, route: Route, legs: Legs) -> Bool {
  (@legs_off or legs == :on)
    and (@doors_off or route.doors_off.is_empty())
    and (@lift or not route.is_lifted())
    and route.poses.all(pose => @permits_holding(pose.attitude))
}

fn Allowed.permits_holding(self, attitude: Attitude) -> Bool {
  (@on_end or attitude.tip == 0) and (@on_back or attitude.roll == 0)
}
