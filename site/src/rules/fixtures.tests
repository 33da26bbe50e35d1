import ./examples { HomeExample, SofaExample }
import ./home { Area, Door, Hinge, Home, Length, Stairs }
import ./sofa { Shape, Sofa }

// The first four are among the page's own examples.
pub const apartment = HomeExample.apartment.home()
pub const three_seater = SofaExample.three_seater.sofa()

// The Hall's top left corner is at (312, 90). The Front door is 90 wide and 203 high, and opens
// into the Hall from hinges at (312, 105).
pub const empty_rooms = HomeExample.empty_rooms.home()

// The treads are 25 long, from x = 672, and reach 234.
pub const house = HomeExample.house.home()

// Two rooms, west and east of a wall that runs from x = 250 to 260. The doorway begins at y = 30,
// and a door opens into the eastern room.
pub fn two_rooms(door_width: Length, hinge: Hinge? = none, ceiling: Length = 250) -> Home {
  Home {
    rooms: [
      Area { name: "Porch", x: 0, y: 0, width: 250, depth: 150, height: ceiling },
      Area { name: "Den", x: 260, y: 0, width: 330, depth: 150, height: ceiling },
    ],
    doors: [
      Door {
        name: "Den door",
        room: 0,
        side: :east,
        offset: 30,
        width: door_width,
        height: 200,
        hinge,
      },
    ],
    start: 0,
    goal: 1,
  }
}

pub const loveseat = Sofa {
  length: 160,
  depth: 90,
  height: 80,
  height_without_legs: 70,
  arm_height: 55,
  back_thickness: 20,
}

pub const box = Sofa {
  length: 60,
  depth: 50,
  height: 50,
  height_without_legs: 50,
  arm_height: 50,
  back_thickness: 10,
}

pub fn with_legs(sofa: Sofa) -> Shape { sofa.shape(:on) else panic("the sofa is possible") }

// Ten steps go down from x = 300 to x = 550, and the Den is through the side of the landing.
pub fn cellar(across: Length) -> Home {
  hall = Area { name: "Hall", x: 0, y: 0, width: 300, depth: across, height: 240 }
  (below, stairs) = (Area { ..hall, level: -170 }, Stairs { up: :west, steps: 10, rise: 17 })
  Home {
    rooms: [
      hall,
      Area { ..below, name: "Stairs", x: 300, width: 250, height: 230, stairs },
      Area { ..below, name: "Landing", x: 550, width: 125 },
      Area { ..below, name: "Den", x: 375, y: across + 12, width: 320, depth: 300 },
    ],
    doors: [Door { name: "Den door", room: 2, side: :south, offset: 15, width: 100, height: 203 }],
    start: 0,
    goal: 3,
  }
}
