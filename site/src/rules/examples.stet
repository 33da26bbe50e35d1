// Homes and sofas to start from.
import ./home { Area, Door, Home, Stairs }
import ./sofa { Sofa }

pub table HomeExample | label: Str {
  apartment           | "Apartment with a narrow hall"
  bungalow            | "Bungalow with a bend"
  cottage             | "Cottage with low ceilings"
  house               | "House with stairs"
  empty_rooms         | "Two empty rooms, to draw your own"
}

pub fn HomeExample.home(self) -> Home {
  match self {
    :apartment => apartment
    :bungalow => bungalow
    :cottage => cottage
    :house => house
    :empty_rooms => empty_rooms
  }
}

const apartment = Home {
  rooms: [
    Area { name: "Landing", x: 0, y: 200, width: 280, depth: 240, height: 270 },
    Area { name: "Hall", x: 292, y: 322, width: 420, depth: 108, height: 250 },
    Area { name: "Living room", x: 292, y: 0, width: 420, depth: 310, height: 250 },
  ],
  doors: [
    Door {
      name: "Front door",
      room: 0,
      side: :east,
      offset: 130,
      width: 92,
      height: 205,
      hinge: :far,
    },
    Door {
      name: "Living room door",
      room: 1,
      side: :north,
      offset: 240,
      width: 76,
      height: 203,
      hinge: :far,
    },
  ],
  obstacles: [Area { name: "Bookcase", x: 292, y: 40, width: 32, depth: 130, height: 110 }],
  start: 0,
  goal: 2,
}

const bungalow = Home {
  rooms: [
    Area { name: "Porch", x: 0, y: 0, width: 290, depth: 230, height: 280 },
    Area { name: "Hall", x: 302, y: 0, width: 400, depth: 105, height: 250 },
    Area { name: "Passage", x: 602, y: 105, width: 100, depth: 200, height: 250 },
    Area { name: "Living room", x: 332, y: 317, width: 420, depth: 300, height: 250 },
  ],
  doors: [
    Door {
      name: "Front door",
      room: 0,
      side: :east,
      offset: 6,
      width: 94,
      height: 203,
      hinge: :near,
    },
    Door { name: "Archway", room: 2, side: :south, offset: 4, width: 92, height: 225 },
  ],
  obstacles: [Area { name: "Radiator", x: 430, y: 0, width: 90, depth: 10, height: 70 }],
  start: 0,
  goal: 3,
}

const cottage = Home {
  rooms: [
    Area { name: "Garden", x: 0, y: 0, width: 290, depth: 240, height: 400 },
    Area { name: "Kitchen", x: 330, y: 0, width: 300, depth: 190, height: 205 },
    Area { name: "Parlor", x: 330, y: 210, width: 380, depth: 300, height: 210 },
  ],
  doors: [
    Door {
      name: "Stable door",
      room: 0,
      side: :east,
      offset: 70,
      width: 76,
      height: 185,
      hinge: :near,
      opens_inward: true,
    },
    Door {
      name: "Parlor door",
      room: 1,
      side: :south,
      offset: 150,
      width: 84,
      height: 188,
      hinge: :far,
    },
  ],
  obstacles: [Area { name: "Stove", x: 570, y: 0, width: 60, depth: 90, height: 90 }],
  start: 0,
  goal: 2,
}

const empty_rooms = Home {
  rooms: [
    Area { name: "Outside", x: 0, y: 0, width: 300, depth: 300, height: 400 },
    Area { name: "Hall", x: 312, y: 90, width: 360, depth: 120, height: 240 },
  ],
  doors: [
    Door {
      name: "Front door",
      room: 0,
      side: :east,
      offset: 105,
      width: 90,
      height: 203,
      hinge: :near,
    },
  ],
  start: 0,
  goal: 1,
}

const house = Home {
  ..empty_rooms,
  rooms: empty_rooms.rooms + [
    Area {
      name: "Stairs",
      x: 672,
      y: 90,
      width: 325,
      depth: 120,
      height: 200,
      stairs: Stairs { up: :east, steps: 13, rise: 18 },
    },
    Area { name: "Landing", x: 997, y: 90, width: 130, depth: 120, height: 240, level: 234 },
    Area { name: "Bedroom", x: 997, y: 210, width: 300, depth: 300, height: 240, level: 234 },
  ],
  goal: 4,
}

pub table SofaExample | label: Str {
  loveseat            | "Loveseat"
  three_seater        | "Three-seater"
  chesterfield        | "Chesterfield"
}

pub fn SofaExample.sofa(self) -> Sofa {
  match self {
    :loveseat => Sofa {
      length: 155,
      depth: 85,
      height: 80,
      height_without_legs: 65,
      arm_height: 58,
      back_thickness: 20,
    }
    :three_seater => Sofa {
      length: 210,
      depth: 92,
      height: 84,
      height_without_legs: 74,
      arm_height: 58,
      back_thickness: 22,
    }
    :chesterfield => Sofa {
      length: 240,
      depth: 100,
      height: 78,
      height_without_legs: 72,
      arm_height: 78,
      back_thickness: 28,
    }
  }
}
