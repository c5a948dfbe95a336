test "the tiling has each wall once, and none needs clipping" {
  walls = tiling()
  expect walls.size == 4 + 12 + 36 + 108 + 324 + 972
  expect Set.of(walls.map(wall => wall.circle())).size == walls.size
  expect walls.all(wall => wall == Arc.geodesic(Disk.unit(), wall.start, wall.end))
}

test "an arc is drawn the right way round, though SVG's y axis points down" {
  most = Arc.through(at(1, 0), at(-1, 0), Point("3/5", "4/5"))
  expect draw_arc(most).text().contains("A 190.00 190.00 0 1 1 114.00 -152.00")
  expect draw_arc(most.complement()).text().contains("A 190.00 190.00 0 0 0 114.00 -152.00")
}
