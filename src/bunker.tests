import ./events { CraneName, Level, OrderId, TruckName, Weighing }
import ./orders { Move, Stretch }
import ./samples { good, pile, small_plant, wet }
import ./trucks { Tipping }

const source = Cell { column: 3, row: 2 }

fn stocked() -> Bunker { Bunker.new(small_plant([pile(3, 2, 10_000, good)])) }

// Gives the west crane order 1, with the rail as far as column 3.
fn Bunker.send(edit self, move: Move) {
  @rail.send(Order { id: 1, crane: :west, move, stretch: Stretch { from: 0, to: 3 }, sent_at: 0 })
}

fn arrival(truck: Str, kg: u16) -> Event { :arrived(Arrival { truck, kg, heat: wet }) }

test "a load is received when it has been tipped, and not before" {
  var bunker = Bunker.new(small_plant())
  bunker.apply(arrival("A", 8000))
  expect bunker.apply(:tipped(TruckName { truck: "A" })) fails Refusal.not_at_door
  bunker.rail.open_door(Tipping { truck: bunker.gate.release(0, 0), door: 4, since: 0 })
  expect bunker.apply(arrival("A", 8000)) fails Refusal.duplicate_truck
  expect bunker.pit.received_kg == 0

  bunker.apply(:tipped(TruckName { truck: "A" }))
  expect bunker.pit.pile(Cell { column: 4, row: 1 }).layers == [Load { kg: 8000, heat: wet }]
  expect bunker.apply(:tipped(TruckName { truck: "A" })) fails Refusal.not_at_door
  expect bunker.apply(arrival("A", 8000)) succeeds
}

test "a truck can leave the queue or a door without tipping" {
  var bunker = Bunker.new(small_plant())
  for name in ["A", "B"] { bunker.apply(arrival(name, 8000)) }
  bunker.rail.open_door(Tipping { truck: bunker.gate.release(0, 0), door: 4, since: 0 })
  for truck in ["A", "B"] { bunker.apply(:left(TruckName { truck })) }
  expect bunker.gate.queue.is_empty() and bunker.rail.tipping.is_empty()
  expect bunker.pit.received_kg == 0 and bunker.counts.departed_trucks == 2
}

test "a grab is booked as weighed, and a light one rests its pile" {
  (kg, is_rested) = each((0, true), (2249, true), (2250, false), (3300, false))
  var bunker = stocked()
  bunker.send(:grab(source, 3000, :clear))
  bunker.apply(:grabbed(Weighing { order: 1, kg }))
  expect bunker.pit.held(:west).kg == kg and bunker.pit.left_kg() == 10_000 - kg

  bunker.advance(119)
  expect bunker.resting_until.has(source) == is_rested
  bunker.advance(120)
  expect bunker.resting_until.is_empty()
}

test "a stalled crane keeps its load, and a feed counts once" {
  var bunker = stocked()
  bunker.apply(:level(Level { hopper: 2, kg: 100 }))
  bunker.send(:grab(source, 3000, :feed(2)))
  bunker.apply(:grabbed(Weighing { order: 1, kg: 3000 }))
  bunker.send(:feed(2))
  bunker.apply(:stalled(Stall { order: 1, column: 2 }))
  expect bunker.pit.held(:west).kg == 3000 and not bunker.rail.west.is_idle()

  bunker.apply(:recovered(CraneName { crane: :west }))
  bunker.send(:feed(2))
  bunker.apply(:done(OrderId { order: 1 }))
  expect bunker.apply(:done(OrderId { order: 1 })) fails Refusal.unknown_order
  expect bunker.pit.fed_kg == 3000 and bunker.hoppers[0].level_kg == 3100
}

test "events that don't fit are refused" {
  var bunker = stocked()
  bunker.send(:grab(source, 3000, :mix))
  expect bunker.apply(arrival("A", 20_001)) fails Refusal.load_too_large
  expect bunker.apply(:left(TruckName { truck: "A" })) fails Refusal.unknown_truck
  expect bunker.apply(:done(OrderId { order: 1 })) fails Refusal.wrong_answer
  expect bunker.apply(:grabbed(Weighing { order: 1, kg: 10_001 })) fails Refusal.more_than_pit
  expect bunker.apply(:stalled(Stall { order: 1, column: 4 })) fails Refusal.off_course
  expect bunker.apply(:recovered(CraneName { crane: :west })) fails Refusal.not_stalled
  expect bunker.apply(:level(Level { hopper: 3, kg: 0 })) fails Refusal.unknown_hopper
}
