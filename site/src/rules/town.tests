test "nothing in a town stands on anything else" {
  blocks = Town(each(Route.all)).blocks
  for later in 0..blocks.size {
    expect blocks[later].outline.clearance(blocks[later].center) < -1.0
    for earlier in 0..later {
      expect (blocks[later].outline.overlap(blocks[earlier].outline)?.depth else 0.0) < 0.001
    }
  }
}

test "the room that's left is clear of every wall, and is wide enough for a parade" {
  town = Town(each(Route.all))
  for index, room in town.rooms {
    expect room.left > 5.0 and room.right > 5.0
    for offset in [-room.left, room.right] {
      point = town.street.point_at(F64(index), offset)
      expect town.blocks.all(block => block.outline.clearance(point) > -0.001)
    }
  }
}

test "a stall narrows only its own side of the street" {
  town = Town(:market)
  stall = town.blocks.first_where(block => block.name == "the cider stall") else panic("no stall")
  (station, offset) = town.street.locate(stall.center, 200.0)

  // Corn Market is 21 meters wide, and a stall is 4.2 deep.
  expect town.leg_at(station).name == "Corn Market" and offset.is_near(-8.4, 0.01)
  expect town.room_at(station).left.is_near(6.3, 0.01)
  expect town.room_at(station).right.is_near(10.5, 0.01)
}
