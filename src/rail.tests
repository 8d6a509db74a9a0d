import ./plant { Column }
import ./trucks { Truck }
import ./waste

fn trip(rail: Rail, crane: Side, column: Int) -> Order {
  stretch = Stretch.at(rail.crane(crane).column).including(column)
  Order { id: 1, crane, move: :park(column), stretch, sent_at: 0 }
}

fn can_go(rail: Rail, crane: Side, column: Int) -> Bool {
  order = trip(rail, crane, column)
  rail.can_send(crane, order.move, order.stretch)
}

fn tip_at(door: Column) -> Tipping {
  Tipping { truck: Truck { name: "T{door}", load: waste.nothing, arrived_at: 0 }, door, since: 0 }
}

test "a crane's stretch is closed to the other until it stops" {
  var rail = Rail.new(8)
  rail.send(trip(rail, :west, 5))
  expect rail.reach(:east) == Stretch { from: 6, to: 9 }
  expect can_go(rail, :east, 6) and not can_go(rail, :east, 5)
  expect not can_go(rail, :west, 1)

  rail.stop(:west, 2, :stalled)
  expect rail.reach(:east) == Stretch { from: 3, to: 9 }
  expect not can_go(rail, :west, 1)
}

test "a tipping truck closes the rail at its door, and a crane closes the doors above it" {
  var rail = Rail.new(8)
  rail.open_door(tip_at(4))
  expect rail.reach(:west) == Stretch { from: 0, to: 3 }
  expect not can_go(rail, :west, 4) and not can_go(rail, :west, 6)

  rail.send(trip(rail, :east, 5))
  expect rail.can_open(3) and not rail.can_open(4) and not rail.can_open(6)
  expect rail.close_door("T9") is none and rail.close_door("T4") == tip_at(4)
  expect rail.can_open(4)
}

test "only what's stuck limits a crane for good" {
  var rail = Rail.new(8)
  rail.open_door(tip_at(4))
  rail.send(trip(rail, :east, 6))
  expect rail.eventual_reach(:west) == Stretch { from: 0, to: 8 }

  rail.mark_crane_overdue(:east)
  expect rail.eventual_reach(:west) == Stretch { from: 0, to: 5 }

  expect rail.mark_doors_overdue(0).is_empty()
  expect rail.mark_doors_overdue(1) == [tip_at(4)] and rail.mark_doors_overdue(2).is_empty()
  expect rail.eventual_reach(:west) == Stretch { from: 0, to: 3 }
}
