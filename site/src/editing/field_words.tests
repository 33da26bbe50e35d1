test "each reason for refusing a size is put in its own words" {
  (objection, words) = each(
    (Objection.rooms_in_the_way, "That would join or part other rooms. Move those first."),
    (Objection.thins_another_wall, "That would thin another doorway’s wall. Move its rooms first."),
    (
      Objection.leads_elsewhere,
      "That would lead a doorway to a different room. Move its rooms first.",
    ),
    (
      Objection.shifts_other_rooms,
      "That would shift two other rooms against each other. Move those first.",
    ),
    (Objection.off_the_plan, "That would push a room off the edge of the plan."),
    (Objection.obstacle_off_the_plan, "That would push an obstacle off the edge of the plan."),
  )

  expect explanation(:room(0, :width), objection) == words
}
