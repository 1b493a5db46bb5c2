import ./fixtures { block, hall }

fn pew_at(left: Int, front: Int) -> Rect {
  Rect { left, right: left + 1000, front, back: front + 500 }
}

test "a pew keeps its clearance from the walls, and has its legroom inside them" {
  room = Room { ..hall(4000, 4000), wall_clearance: 100 }
  expect room.has_space_for(pew_at(100, 400))
  expect room.has_space_for(pew_at(2900, 3400))
  expect not room.has_space_for(pew_at(99, 400))
  expect not room.has_space_for(pew_at(100, 399))
  expect not room.has_space_for(pew_at(2900, 3401))
  expect not room.has_space_for(pew_at(9000, 1000))
}

test "a pew keeps its clearance from every kind of feature" {
  room = hall(6000, 6000, [Feature { ..block(each(Kind.all), 0, 0, 2000, 2000), clearance: 50 }])
  expect room.has_space_for(pew_at(2050, 1000))
  expect not room.has_space_for(pew_at(2049, 1000))
  expect not room.has_space_for(pew_at(500, 1000))
}

test "legroom may be in an aisle, but not in anything that fills the floor" {
  expect hall(6000, 6000, [block(:aisle, 0, 0, 2000, 2000)]).has_space_for(pew_at(0, 2000))

  kind: Kind = each(:pillar, :obstacle, :wheelchair_space)
  room = hall(6000, 6000, [block(kind, 0, 0, 2000, 2000)])
  expect room.has_space_for(pew_at(0, 2400))
  expect not room.has_space_for(pew_at(0, 2399))
}
