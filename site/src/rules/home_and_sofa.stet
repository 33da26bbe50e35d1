// All that someone has measured, which is what the browser keeps and a link shares.
import json { Json }
import ./home { Home }
import ./sofa { Sofa }

pub data Project { home: Home, sofa: Sofa }
Project is Json

// Why there's nothing to search for yet.
pub fn Project.problem(self) -> Text? {
  if @home.start == @home.goal { return "Choose two different rooms to go from and to." }
  for end in [@home.start, @home.goal] {
    if @home.rooms[end].stairs is not none {
      return "{@home.room_name(end)} is stairs, so the sofa can't start or end there."
    }
  }

  for index, _ in @home.doors {
    if @home.opening(index) is none {
      return "{@home.door_name(index)} doesn't have a room on both sides."
    }
  }

  if @home.overlapping_doors() is some((one, other)) {
    return "{@home.door_name(one)} and {@home.door_name(other)} overlap."
  }

  @sofa.problem()
}
