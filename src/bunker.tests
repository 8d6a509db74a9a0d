import ./events { OrderId, Weighing, arrived, left, level, recovered, request, survey, tipped }
import ./locks { PartName }
import ./orders { Move, Stretch }
import ./samples { good, pile, small_plant, wet }
import ./trucks { Tipping }

const source = Cell { column: 3, row: 2 }

fn stocked() -> Bunker { Bunker.new(small_plant([pile(3, 2, 10_000, good)])) }

// Gives the west crane order 1, with the rail as far as column 3.
fn Bunker.send(edit self, move: Move) {
  stretch = Stretch { from: 0, to: 3 }
  @rail.send(Order { id: 1, crane: :west, move, stretch, sent_at: @now })
}

test "a load is received when it has been tipped, and not before" {
  var bunker = Bunker.new(small_plant())
  bunker.apply(arrived("A", 8000))
  expect bunker.apply(tipped("A")) fails Refusal.not_at_door
  bunker.rail.open_door(Tipping { truck: bunker.gate.release(0, 0), door: 4, since: 0 })
  expect bunker.apply(arrived("A", 8000)) fails Refusal.duplicate_truck
  expect bunker.pit.received_kg == 0

  bunker.apply(tipped("A"))
  expect bunker.pit.pile(Cell { column: 4, row: 1 }).layers == [Load { kg: 8000, heat: wet }]
  expect bunker.apply(tipped("A")) fails Refusal.not_at_door
  expect bunker.apply(arrived("A", 8000)) succeeds
}

test "a truck can leave the queue or a door without tipping" {
  var bunker = Bunker.new(small_plant())
  for name in ["A", "B"] { bunker.apply(arrived(name, 8000)) }
  bunker.rail.open_door(Tipping { truck: bunker.gate.release(0, 0), door: 4, since: 0 })
  bunker.apply(left("A", door: 4))
  bunker.apply(left("B"))
  expect bunker.gate.queue.is_empty() and bunker.rail.tipping.is_empty()
  expect bunker.pit.received_kg == 0 and bunker.counts.departed_trucks == 2
}

test "a grab is booked as weighed, and a light one rests its pile" {
  (kg, is_rested) = each((0, true), (2249, true), (2250, false), (3300, false))
  var bunker = stocked()
  bunker.send(:grab(source, 3000, :clear))
  bunker.apply(:grabbed(Weighing { order: 1, kg }))
  expect bunker.pit.held(:west).kg == kg and bunker.pit.left_kg() == 10_000 - kg

  bunker.advance(119)
  expect bunker.rests.until.has(source) == is_rested
  bunker.advance(120)
  expect bunker.rests.until.is_empty()
}

test "a grab's surplus has the heat of the rest of its load, or else the target" {
  (stock_kg, heat) = each((500, 8000), (0, good))
  var bunker = Bunker.new(small_plant([pile(3, 2, stock_kg, wet), pile(8, 3, stock_kg, good)]))
  bunker.send(:grab(source, 3000, :clear))
  bunker.apply(:grabbed(Weighing { order: 1, kg: 3000 }))
  expect bunker.pit.held(:west) == Load { kg: 3000, heat } and bunker.pit.left_kg() == 0
  expect bunker.pit.received_kg == 3000 and bunker.pit.corrected_kg == 3000 - 2 * stock_kg
}

// Has the west crane take `seconds` over a grab of 3,000 kg, and returns how long its pile rests.
fn Bunker.rest_after(edit self, cell: Cell, kg: u16, seconds: Int = 0) -> Int? {
  @send(:grab(cell, 3000, :clear))
  @advance(@now + seconds)
  @apply(:grabbed(Weighing { order: 1, kg }))
  @rests.until.get(cell).map(until => until - @now)
}

test "piles that miss twice running wake one at a time" {
  var bunker = stocked()
  other = Cell { column: 3, row: 3 }
  expect bunker.rest_after(source, 299) == 120 and bunker.rest_after(other, 0) == 120
  bunker.advance(120)
  expect bunker.rest_after(source, 299, seconds: 30) == 150
  expect bunker.rest_after(other, 0, seconds: 30) == 120 + 150

  // An overdue grab counts as the timeout, and a tenth of a grab ends the run.
  bunker.advance(1000)
  expect bunker.rest_after(source, 0, seconds: 9000) == 300 + 120
  bunker.advance(20_000)
  expect bunker.rest_after(source, 300, seconds: 30) == 120
  bunker.advance(30_000)
  expect bunker.rest_after(source, 0, seconds: 30) == 120
}

test "new waste ends a pile's rest, and its own load doesn't" {
  var bunker = stocked()
  expect bunker.rest_after(source, 100) == 120
  bunker.send(:drop(source))
  bunker.apply(:done(OrderId { order: 1 }))
  expect bunker.rests.until.get(source) == 120

  expect bunker.rest_after(Cell { column: 3, row: 3 }, 3000) is none
  bunker.send(:drop(source))
  bunker.apply(:done(OrderId { order: 1 }))
  expect bunker.rests.until.is_empty()

  bunker.rests.until[Cell { column: 4, row: 1 }] = 120
  bunker.apply(arrived("A", 8000))
  bunker.rail.open_door(Tipping { truck: bunker.gate.release(0, 0), door: 4, since: 0 })
  bunker.apply(tipped("A"))
  expect bunker.rests.until.is_empty()
}

test "a stalled crane keeps its load, and a feed counts once" {
  var bunker = stocked()
  bunker.apply(level(2, 100))
  bunker.send(:grab(source, 3000, :feed(2)))
  bunker.apply(:grabbed(Weighing { order: 1, kg: 3000 }))
  bunker.send(:feed(2))
  bunker.apply(:stalled(Stall { order: 1, column: 2 }))
  expect bunker.pit.held(:west).kg == 3000 and not bunker.rail.west.is_idle()

  bunker.apply(recovered(:west))
  bunker.send(:feed(2))
  bunker.apply(:done(OrderId { order: 1 }))
  expect bunker.apply(:done(OrderId { order: 1 })) fails Refusal.unknown_order
  expect bunker.pit.fed_kg == 3000 and bunker.hoppers[0].level_kg == 3100
}

test "events that don't fit are refused" {
  var bunker = stocked()
  bunker.send(:grab(source, 3000, :mix))
  expect bunker.apply(arrived("A", 20_001)) fails Refusal.load_too_large
  expect bunker.apply(left("A")) fails Refusal.unknown_truck
  expect bunker.apply(:done(OrderId { order: 1 })) fails Refusal.wrong_answer
  expect bunker.apply(:grabbed(Weighing { order: 1, kg: 13_001 })) fails Refusal.more_than_pit
  expect bunker.apply(:stalled(Stall { order: 1, column: 4 })) fails Refusal.off_course
  expect bunker.apply(recovered(:west)) fails Refusal.not_stalled
  expect bunker.apply(level(3, 0)) fails Refusal.unknown_hopper
}

test "a survey is refused while a grab or a drop names its pile" {
  var bunker = stocked()
  bunker.send(each(:grab(source, 3000, :mix), :drop(source)))
  expect bunker.apply(survey(3, 2, 20_000)) fails Refusal.pile_in_use
  expect bunker.apply(survey(3, 2, Int.max_value())) fails Refusal.load_too_large
  expect bunker.apply(survey(3, 0, Int.max_value())) fails Refusal.unknown_pile
  expect bunker.apply(survey(3, 3, 0)) succeeds
  expect bunker.apply(survey(2, 2, 0)) succeeds

  bunker.apply(:stalled(Stall { order: 1, column: 3 }))
  expect bunker.apply(survey(3, 2, 0)) succeeds
}

test "a truck at a door keeps only its own trench pile from a survey" {
  var bunker = stocked()
  bunker.apply(arrived("A", 8000))
  bunker.rail.open_door(Tipping { truck: bunker.gate.release(0, 0), door: 4, since: 0 })
  expect bunker.apply(survey(4, 1, 0)) fails Refusal.pile_in_use
  expect bunker.apply(survey(4, 2, 0)) succeeds
  expect bunker.apply(survey(5, 1, 0)) succeeds
}

test "a survey leaves its pile's rest as it was" {
  var bunker = stocked()
  expect bunker.rest_after(source, 0) == 120
  bunker.apply(survey(3, 2, each(0, 5000, 20_000)))
  expect bunker.rests.until.get(source) == 120 and bunker.rests.missed.has(source)
}

test "a lock or an unlock is refused for the first reason that applies" {
  (name, refusal) = each(
    (PartName {}, Refusal.not_one_part),
    (PartName { hopper: 3, door: 4 }, Refusal.not_one_part),
    (PartName { hopper: 2, crane: :west }, Refusal.not_one_part),
    (PartName { door: 9, crane: :east }, Refusal.not_one_part),
    (PartName { hopper: 4 }, Refusal.unknown_hopper),
    (PartName { hopper: -1 }, Refusal.unknown_hopper),
    (PartName { door: 2 }, Refusal.unknown_door),
  )
  var bunker = stocked()
  expect bunker.apply(each(:lock(name), :unlock(name))) fails reason and reason == refusal
}

test "locks and unlocks have to take turns" {
  name = each(Part.hopper(2), Part.door(4), Part.crane(:east)).name()
  var bunker = stocked()
  for _ in 0..2 {
    expect bunker.apply(:unlock(name)) fails Refusal.not_locked
    bunker.apply(:lock(name))
    expect bunker.apply(:lock(name)) fails Refusal.already_locked
    bunker.apply(:unlock(name))
  }
}

test "a request is refused for the first reason that applies" {
  (column, row, refusal) = each(
    (0, 1, Refusal.unknown_pile),
    (9, 2, Refusal.unknown_pile),
    (3, 0, Refusal.unknown_pile),
    (3, 4, Refusal.unknown_pile),
    (Int.max_value(), Int.min_value(), Refusal.unknown_pile),
    (3, 1, Refusal.not_in_storage),
    (4, 1, Refusal.not_in_storage),
    (8, 3, Refusal.empty_pile),
    (3, 2, Refusal.already_asked),
  )
  var bunker = Bunker.new(small_plant([pile(3, 1, 1, good), pile(3, 2, 1, good)]))
  bunker.apply(request(3, 2))
  expect bunker.apply(request(column, row)) fails reason and reason == refusal
  expect bunker.requests == [source]
}

test "a request ends when a survey empties its pile, and new waste doesn't bring it back" {
  var bunker = stocked()
  for event in [request(3, 2), survey(3, 2, 1)] { bunker.apply(event) }
  expect bunker.requests == [source]
  for event in [survey(3, 2, 0), survey(3, 2, 5000)] { bunker.apply(event) }
  expect bunker.requests.is_empty()
  expect bunker.apply(request(3, 2)) succeeds
}

test "a request ends when a grab empties its pile, even a grab from another" {
  (kg, waiting) = each((999, 3), (1000, 2), (1999, 2), (2000, 1), (3500, 0))
  var bunker = Bunker.new(small_plant([8, 4, 3].map(column => pile(column, 2, 1000, good))))
  bunker.send(:grab(source, 1000, :feed(2)))
  for column in [8, 4, 3] { bunker.apply(request(column, 2)) }
  bunker.apply(:grabbed(Weighing { order: 1, kg }))
  expect bunker.requests.map(cell => Int(cell.column)) == [8, 4, 3][..waiting]
}
