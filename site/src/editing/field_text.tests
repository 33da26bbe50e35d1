import ./measurements { AreaPart, SofaPart }

test "a length is rounded against the sofa, even if the other way is nearer" {
  text = each("60.01", "60.5", "60.99", "24 in")
  solids = SofaPart.all.map(it => Measurement.sofa(it))
    + AreaPart.all.map(it => Measurement.obstacle(0, it))
    + [:door(0, :wall)]
  spaces = AreaPart.all.map(it => Measurement.room(0, it)) + [:door(0, :width), :door(0, :height)]
  for solid in solids { expect number_in(solid, text, "en") == 61 }
  for space in spaces { expect number_in(space, text, "en") == 60 }
}

test "a length has to be in range before it's rounded" {
  (measurement, most) = each(
    (Measurement.sofa(:length), 400),
    (Measurement.room(0, :width), 2000),
    (Measurement.door(0, :wall), 80),
  )

  expect number_in(measurement, "10 mm", "en") == 1
  expect number_in(measurement, "{most * 10} mm", "en") == most
  expect number_in(measurement, each("9.99 mm", "{most * 10}.01 mm"), "en") is none
}
