import ./home { Area, Door, Hinge, Home, Length }
import ./sofa { Shape, Sofa }

// Two rooms, west and east of a wall that runs from x = 250 to 260. The doorway begins at y = 30,
// and a door opens into the eastern room.
pub fn two_rooms(door_width: Length, hinge: Hinge? = none, ceiling: Length = 250) -> Home {
  Home {
    rooms: [
      Area { name: "Porch", x: 0, y: 0, width: 250, depth: 150, height: ceiling },
      Area { name: "Den", x: 260, y: 0, width: 330, depth: 150, height: ceiling },
    ],
    doors: [
      Door {
        name: "Den door",
        room: 0,
        side: :east,
        offset: 30,
        width: door_width,
        height: 200,
        hinge,
      },
    ],
    start: 0,
    goal: 1,
  }
}

pub const loveseat = Sofa {
  length: 160,
  depth: 90,
  height: 80,
  height_without_legs: 70,
  arm_height: 55,
  back_thickness: 20,
}

pub const box = Sofa {
  length: 60,
  depth: 50,
  height: 50,
  height_without_legs: 50,
  arm_height: 50,
  back_thickness: 10,
}

pub fn with_legs(sofa: Sofa) -> Shape { sofa.shape(:on) else panic("the sofa is possible") }
