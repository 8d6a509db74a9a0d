// Short stories in the small plant, which has hoppers at columns 2 and 7 and doors at 4 and 5.
import ./events {
  OrderId, Stall, Weighing, arrived, left, level, lock, recovered, request, survey, tipped, unlock,
}
import ./orders { Side }
import ./plant { Cell, HopperPlan, Stock, Timeout }
import ./report { FurnaceReport, Report }
import ./samples { dry, good, pile, small_plant, unmixed, wet }
import ./trucks { Waits }
import ./waste { Weight }

fn describe(command: Command) -> Text {
  match command {
    :crane(order) => match order.move {
      :grab(cell, kg, purpose) =>
        "{order.crane} grabs {kg} at {cell.column},{cell.row} to {purpose}"
      :drop(cell) => "{order.crane} drops at {cell.column},{cell.row}"
      :feed(hopper) => "{order.crane} feeds {hopper}"
      :park(column) => "{order.crane} parks at {column}"
    }
    :tip(tip) => "{tip.truck.name} tips at {tip.door}"
    :crane_alarm(order) => "{order.crane} is overdue"
    :door_alarm(tip) => "{tip.truck.name} is overdue"
    :hopper_alarm(hopper) => "hopper {hopper} is overdue"
    :safe(:hopper(hopper)) => "hopper {hopper} is safe"
    :safe(:door(door)) => "door {door} is safe"
    :safe(:crane(side)) => "{side} is safe"
  }
}

const day_s = 86_400

// Both hoppers start full. Most stories don't read them again, so a reading lasts all day.
pub fn start(stock: [Stock], level_timeout_s: Timeout = day_s) -> Controller {
  var controller = Controller.new(Plant { ..small_plant(stock), level_timeout_s })
  for hopper in [2, 7] { controller.hear(level(hopper, 12_000)) }
  controller
}

// The stock, with no room left in storage for a full grab.
fn with_full_storage(trench: Stock) -> List<Stock> {
  var stock: List<Stock> = [trench]
  for column in 1..=8 {
    for row in 2..=3 { stock.push(pile(column, row, 17_001, good)) }
  }

  stock
}

fn Controller.on(edit self, events: [Event]) -> Text {
  for event in events { @hear(event) }
  @direct().map(describe).join("; ")
}

fn Controller.at(edit self, now: Int) -> Text {
  @advance(now)
  @on([])
}

fn Controller.order_of(self, side: Side) -> Int {
  (@bunker.rail.crane(side).order else panic("{side} has no order")).id
}

fn Controller.grabbed(self, side: Side, kg: Weight) -> Event {
  :grabbed(Weighing { order: @order_of(side), kg })
}

fn Controller.done(self, side: Side) -> Event { :done(OrderId { order: @order_of(side) }) }

fn Controller.stalled(self, side: Side, column: Int) -> Event {
  :stalled(Stall { order: @order_of(side), column })
}

test "a hopper gets the waste that's nearest the target, until it's full" {
  var c = start([pile(2, 2, 9000, wet), pile(3, 3, 9000, good), pile(1, 2, 9000, dry)])
  expect c.on([level(2, 7000)]) == "west grabs 3000 at 3,3 to feed(2)"
  expect c.on([c.grabbed(:west, 3000)]) == "west feeds 2"
  expect c.on([c.done(:west)]) == "west grabs 3000 at 2,2 to mix"
}

test "both cranes feed at once, the emptier hopper first" {
  var c = start([pile(2, 2, 9000, good), pile(7, 2, 9000, good)])
  expect c.on([level(2, 4000), level(7, 1000)])
    == "east grabs 3000 at 7,2 to feed(7); west grabs 3000 at 2,2 to feed(2)"
}

test "trucks get doors in order, and only where their loads fit" {
  plant = small_plant(with_full_storage(pile(4, 1, 15_000, wet)))
  var c = Controller.new(Plant { ..plant, doors: [4] })
  expect not c.on([arrived("A", 5001), arrived("B", 100)]).contains("tips")
  expect c.on([left("A")]).contains("B tips at 4")

  c = start([])
  expect c.on([arrived("A", 100), arrived("B", 100), arrived("C", 100)])
    == "A tips at 4; B tips at 5"
  expect c.on([tipped("B")]).starts_with("C tips at 5")
}

test "trucks wait while their doors cut a low hopper off from the waste" {
  var c = start([pile(8, 2, 9000, good)])
  expect c.on([arrived("A", 0), arrived("B", 0), arrived("C", 0)]) == "A tips at 4; B tips at 5"
  expect c.on([level(2, 0), tipped("A")]) == ""
  expect c.on([tipped("B")]) == "east grabs 3000 at 8,2 to feed(2)"
  expect c.on([c.grabbed(:east, 3000)]) == "east feeds 2"
  expect c.on([c.done(:east)]).contains("east grabs")
}

test "after a light grab, the rest comes from another pile" {
  var c = start([pile(2, 2, 9000, good), pile(3, 2, 9000, good)])
  expect c.on([level(2, 4000)]) == "west grabs 3000 at 2,2 to feed(2)"
  expect c.on([c.grabbed(:west, 500)]) == "west feeds 2"
  expect c.on([c.done(:west)]) == "west grabs 3000 at 3,2 to feed(2)"
  expect c.on([c.grabbed(:west, 0)]) == "west parks at 0"
  expect c.on([c.done(:west)]) == ""
  expect c.at(120) == "west grabs 3000 at 2,2 to feed(2)"
}

test "piles that yield nothing don't keep a low hopper from good waste, however slow the crane" {
  grab_s = each(35, 130, 290)
  cells = [(1, 2), (1, 3), (2, 2), (2, 3), (3, 2), (4, 3)]
  var c = start(cells.map(((column, row)) => pile(column, row, 9000, good)))
  var said = c.on([level(2, 0)]), grabs = 0
  while said != "west grabs 3000 at 4,3 to feed(2)" {
    grabs += 1
    expect grabs <= 50
    c.advance(grabs * grab_s)
    said = c.on([c.grabbed(:west, 0)])
  }
}

test "the other crane takes over from one that stalls" {
  var c = start([pile(1, 2, 9000, good), pile(3, 2, 9000, dry)])
  expect c.on([level(2, 4000)]) == "west grabs 3000 at 1,2 to feed(2)"
  expect c.on([c.grabbed(:west, 3000)]) == "west feeds 2"
  expect c.on([c.stalled(:west, 1)]) == "east grabs 3000 at 3,2 to feed(2)"
  expect c.on([c.grabbed(:east, 3000)]) == "east feeds 2"

  // By the time that it recovers, the hopper has no room for its load.
  expect c.on([c.done(:east), level(2, 11_000)]) == "east parks at 9"
  expect c.on([recovered(:west)]) == "west drops at 1,2"
}

test "a hopper that a stalled crane blocks doesn't hold up the trucks" {
  var c = start([pile(2, 2, 9000, good), pile(8, 2, 9000, good)])
  expect c.on([level(2, 0)]) == "west grabs 3000 at 2,2 to feed(2)"
  expect c.on([c.stalled(:west, 2), arrived("A", 100)]) == "A tips at 4"
}

test "a tipped load is cleared onto waste that evens it out" {
  var c = start([pile(3, 2, 9000, good), pile(2, 3, 9000, dry)])
  expect c.on([arrived("A", 3000)]) == "A tips at 4"
  expect c.on([tipped("A")]) == "west grabs 3000 at 4,1 to clear"
  expect c.on([c.grabbed(:west, 3000)]) == "west drops at 2,3"
  expect c.on([c.done(:west)]).starts_with("west")
  expect c.bunker.pit.pile(Cell { column: 2, row: 3 }).top(3000).heat == good
}

test "a truck gets its door once the crane has made room and left" {
  var c = Controller.new(Plant { ..small_plant([pile(4, 1, 3000, good)]), doors: [4] })
  expect c.on([arrived("A", 20_000)]) == "west grabs 3000 at 4,1 to clear"
  expect c.on([c.grabbed(:west, 3000)]) == "west drops at 4,2"
  expect c.on([c.done(:west)]) == "west parks at 0"
  expect c.on([c.done(:west)]) == "A tips at 4"
}

test "nothing is cleared when storage is full" {
  var c = start(with_full_storage(pile(4, 1, 3000, good)))
  expect c.at(0) == ""
}

test "a grab that outweighs the hopper goes in once that's empty, if storage is full" {
  plant = small_plant(with_full_storage(pile(1, 1, 9000, good)))
  hopper = HopperPlan { column: 1, min_kg: 0, max_kg: 3000 }
  var c = Controller.new(Plant { ..plant, hoppers: [hopper] })
  expect c.on([level(1, 0)]) == "west grabs 3000 at 1,1 to feed(1)"
  expect c.on([level(1, 1), c.grabbed(:west, 3100)]) == "west parks at 0"
  expect c.on([c.done(:west)]) == ""
  expect c.on([level(1, 0)]) == "west feeds 1"
}

test "a cleared load that has outgrown its spot in storage goes to a hopper" {
  plant = small_plant(with_full_storage(pile(4, 1, 9000, good)))
  var c = Controller.new(Plant { ..plant, grab_kg: 2999 })
  expect c.at(0) == "west grabs 2999 at 4,1 to clear"
  expect c.on([level(2, 9000), c.grabbed(:west, 3000)]).starts_with("west feeds 2")
}

test "a grab that's too heavy to be true holds its stretch until it's answered again" {
  var c = start([pile(5, 2, 1000, good)])
  expect c.on([level(2, 0)]) == "east grabs 1000 at 5,2 to feed(2)"
  expect c.hear(c.grabbed(:east, 4001)) fails Refusal.more_than_pit
  expect c.on([arrived("A", 100)]) == ""
  expect c.at(301) == "east is overdue"
  expect c.on([c.grabbed(:east, 1000)]) == "east feeds 2"
}

test "a grab that was clearing goes to a hopper that falls low" {
  var c = start([pile(4, 1, 3000, good)])
  expect c.at(0) == "west grabs 3000 at 4,1 to clear"
  expect c.on([level(2, 4999), c.grabbed(:west, 3000)]) == "west feeds 2"
}

test "wet waste is mixed with dry, until that's no more use" {
  var c = start(unmixed)
  expect c.at(0) == "west grabs 3000 at 2,2 to mix"
  expect c.on([c.grabbed(:west, 3000)]) == "west drops at 3,2"
  expect c.on([c.done(:west)]) == "west parks at 0"
  expect c.bunker.pit.pile(Cell { column: 3, row: 2 }).top(3000).heat == 9500
}

// The wet pile's load has just gone back on it, since it was a kilogram too much for the dry one.
fn after_a_put_back() -> Controller {
  var c = start([pile(2, 2, 18_000, wet), pile(3, 2, 17_000, dry)])
  expect c.at(0) == "west grabs 3000 at 2,2 to mix"
  expect c.on([c.grabbed(:west, 3001)]) == "west drops at 2,2"
  expect c.on([c.done(:west)]) == "west parks at 0"
  expect c.on([c.done(:west)]) == ""
  c
}

test "a pile that got its own load back is mixed again once its weight changes, and not before" {
  var c = after_a_put_back()
  expect c.at(10_000) == ""
  expect c.on([survey(2, 2, 18_000), survey(3, 2, 16_000)]) == ""
  expect c.on([survey(2, 2, 17_999), survey(2, 2, 18_000)]) == "west grabs 3000 at 2,2 to mix"
}

test "a pile that got its own load back can be fed from, or asked for" {
  (event, purpose) =
    each((level(2, 4999), "feed(2)"), (level(2, 7000), "feed(2)"), (request(2, 2), "mix"))
  var c = after_a_put_back()
  expect c.on([event]) == "west grabs 3000 at 2,2 to {purpose}"
}

test "a pile whose load came back from a hopper can still be mixed" {
  var c = start([pile(2, 2, 18_000, wet), pile(3, 2, 17_000, dry)])
  expect c.on([level(2, 7000)]) == "west grabs 3000 at 2,2 to feed(2)"
  expect c.on([level(2, 12_000), c.grabbed(:west, 3001)]) == "west drops at 2,2"
  expect c.on([c.done(:west)]) == "west grabs 3000 at 2,2 to mix"
}

test "two small piles aren't put back in turn for good, though each grab takes from the other" {
  var c = start([pile(2, 2, 3000, 5000), pile(3, 2, 3000, 5000), pile(5, 2, 17_000, 11_000)])
  expect c.on([lock(:crane(:east))]) == "east is safe; west grabs 3000 at 2,2 to mix"
  expect c.on([c.grabbed(:west, 3002)]) == "west drops at 2,2"
  expect c.on([c.done(:west)]) == "west grabs 2998 at 3,2 to mix"
  expect c.on([c.grabbed(:west, 3002)]) == "west drops at 3,2"

  // The first pile's weight has changed, to one that it hasn't been grabbed at.
  expect c.on([c.done(:west)]) == "west grabs 2998 at 2,2 to mix"
  expect c.on([c.grabbed(:west, 3002)]) == "west drops at 2,2"
  expect c.on([c.done(:west)]) == "west parks at 0"
  expect c.on([c.done(:west), survey(5, 2, 16_000)]) == "west grabs 2998 at 3,2 to mix"
}

test "a hopper that filled up while its crane was stalled isn't topped up at that level" {
  var c = start([pile(2, 2, 9000, good)])
  expect c.on([level(2, 8000)]) == "west grabs 3000 at 2,2 to feed(2)"
  expect c.on([c.grabbed(:west, 3001)]) == "west feeds 2"
  expect c.on([c.stalled(:west, 2), level(2, 9000), recovered(:west)]) == "west drops at 2,2"
  expect c.on([c.done(:west)]) == "west parks at 0"
  expect c.on([c.done(:west), level(2, 9000)]) == ""
  expect c.on([lock(:hopper(2)), unlock(:hopper(2)), level(2, 9000)])
    == "west grabs 3000 at 2,2 to feed(2)"
}

test "a hopper whose level changes while its load is being put back is topped up again" {
  var c = start([pile(2, 2, 9000, good)])
  expect c.on([level(2, 9000)]) == "west grabs 3000 at 2,2 to feed(2)"
  expect c.on([c.grabbed(:west, 3200)]) == "west drops at 2,2"
  expect c.on([level(2, 8999), c.done(:west)]) == "west grabs 3000 at 2,2 to feed(2)"
}

test "wet waste alone isn't mixed" {
  var c = start([pile(2, 2, 3000, wet), pile(3, 2, 3000, good), pile(4, 2, 3000, 4000)])
  expect c.at(0) == ""
}

test "nothing is mixed while a hopper is low, even with a crane to spare" {
  var c = start(unmixed + [pile(7, 2, 9000, good)])
  expect c.on([level(7, 4999)]) == "east grabs 3000 at 7,2 to feed(7)"
  expect c.on([c.grabbed(:east, 3000)]) == "east feeds 7"
  expect c.on([c.done(:east)]).ends_with("west grabs 3000 at 2,2 to mix")
}

test "a grab that was mixing goes to a hopper that falls low" {
  var c = start(unmixed)
  expect c.at(0) == "west grabs 3000 at 2,2 to mix"
  expect c.on([level(2, 4999), c.grabbed(:west, 3000)]) == "west feeds 2"
}

test "a silent crane keeps its stretch, and the other takes over its hopper if it can" {
  var c = start([pile(1, 2, 9000, good), pile(7, 2, 9000, good)])
  expect c.on([level(2, 0)]) == "west grabs 3000 at 1,2 to feed(2)"
  expect c.at(300) == ""
  expect c.at(301) == "west is overdue"
  expect c.at(900) == ""
  expect c.on([c.stalled(:west, 1)]) == "east grabs 3000 at 7,2 to feed(2)"
}

test "a late answer puts a crane back to work" {
  var c = start([pile(1, 2, 9000, good)])
  expect c.on([level(2, 0)]) == "west grabs 3000 at 1,2 to feed(2)"
  expect c.at(301) == "west is overdue"
  expect c.on([c.grabbed(:west, 3000)]) == "west feeds 2"
}

test "a truck that's stuck at its door doesn't hold up the others for good" {
  var c = start([pile(8, 2, 9000, good)])
  expect c.on([arrived("A", 100)]) == "A tips at 4"
  expect c.on([level(2, 0), arrived("B", 100)]) == ""
  expect c.at(900) == ""
  expect c.at(901) == "A is overdue; B tips at 5"
}

// West is on its way to its bay, and truck A keeps it from hopper 7, which is empty.
fn parking_behind_a_truck() -> Controller {
  var c = start([pile(3, 2, 9000, good)])
  expect c.on([lock(:crane(:east)), level(2, 9000), arrived("A", 0), lock(:door(4))])
    == "east is safe; door 4 is safe; A tips at 5; west grabs 3000 at 3,2 to feed(2)"
  expect c.on([c.grabbed(:west, 3000)]) == "west feeds 2"
  expect c.on([level(7, 0), c.done(:west), unlock(:door(4)), arrived("B", 0)]) == "west parks at 0"
  c
}

test "a truck waits for a parking crane that a low hopper needs, even once its way is clear" {
  var c = parking_behind_a_truck()
  expect c.on([tipped("A")]) == ""
  expect c.on([c.done(:west)]) == "west grabs 3000 at 3,2 to feed(7)"
}

test "a truck doesn't wait for a parking crane that's overdue, or locked and empty" {
  var c = parking_behind_a_truck()
  expect c.at(300) == ""
  expect c.at(301) == "west is overdue; B tips at 4"

  c = parking_behind_a_truck()
  expect c.on([lock(:crane(:west))]) == "B tips at 4"
}

test "a crane that a truck has shut in doesn't park beneath the door that the next one needs" {
  var c = start([pile(8, 2, 3000, good)])
  expect c.on([level(2, 4000)]) == "east grabs 3000 at 8,2 to feed(2)"
  expect c.on([c.grabbed(:east, 3000)]) == "east feeds 2"
  expect c.on([c.done(:east), arrived("A", 0), arrived("B", 0)])
    == "A tips at 4; B tips at 5; east parks at 3"
  expect c.on([c.done(:east), tipped("A")]) == "east parks at 4"
  expect c.on([c.done(:east), arrived("C", 0)]) == "east parks at 3"
  expect c.on([c.done(:east)]) == "C tips at 4"
}

test "two stuck trucks that shut both cranes in don't hold up the others" {
  plant = small_plant([pile(3, 1, 3000, good), pile(6, 1, 3000, good)])
  hopper = HopperPlan { column: 3, min_kg: 5000, max_kg: 12_000 }
  var c =
    Controller.new(Plant { ..plant, doors: [2, 7, 8], hoppers: [hopper], level_timeout_s: day_s })
  expect c.at(0) == "west grabs 3000 at 3,1 to clear; east grabs 3000 at 6,1 to clear"
  expect c.on([c.grabbed(:west, 3000), c.grabbed(:east, 3000), arrived("A", 0), arrived("B", 0)])
    == "west drops at 3,2; east drops at 6,2; A tips at 2; B tips at 7"
  expect c.on([c.done(:west), c.done(:east), level(3, 0)]) == "west grabs 3000 at 3,2 to feed(3)"
  expect c.on([c.grabbed(:west, 3000)]) == "west feeds 3"

  // The hopper is still low, but west is at it and east is above the only waste.
  expect c.on([c.done(:west), arrived("C", 0)]) == ""
  expect c.at(901) == "A is overdue; B is overdue; C tips at 8"
}

test "a well-filled hopper passes up waste that's off target" {
  var c = start([pile(2, 2, 9000, wet)])
  expect c.on([level(2, 7334)]) == ""
  expect c.on([level(2, 7333)]) == "west grabs 3000 at 2,2 to feed(2)"
}

test "a load goes to its own hopper, even if that's well filled by now" {
  var c = start([pile(6, 2, 3000, wet)])
  expect c.on([level(2, 7333)]) == "east grabs 3000 at 6,2 to feed(2)"
  expect c.on([level(2, 9000), level(7, 5000), c.grabbed(:east, 3000)]) == "east feeds 2"
}

test "a wet load that its own hopper can't take goes to another only if that can't wait" {
  (other_kg, said) = each((7333, "west feeds 7"), (7334, "west drops at 2,2"))
  var c = start([pile(2, 2, 3000, wet)])
  expect c.on([level(2, 5000)]) == "west grabs 3000 at 2,2 to feed(2)"
  expect c.on([level(2, 9001), level(7, other_kg), c.grabbed(:west, 3000)]) == said
}

test "a wet load goes to a well-filled hopper if storage has no room for it" {
  var c = start(with_full_storage(pile(2, 1, 3000, wet)).map(it => {
    if it.row == 1 { it } else { pile(it.column, it.row, 17_001, 1000) }
  }))

  expect c.on([level(2, 5000)]) == "west grabs 3000 at 2,1 to feed(2)"
  expect c.on([level(2, 9001), level(7, 9000), c.grabbed(:west, 3000)]) == "west feeds 7"
}

test "a drop doesn't cut the other crane off from its load's hopper" {
  var c = start([pile(1, 1, 3000, wet), pile(2, 2, 3000, dry), pile(8, 2, 3000, good)])
  expect c.at(0) == "west grabs 3000 at 1,1 to clear"
  expect c.on([c.stalled(:west, 1), level(2, 9000)]) == "east grabs 3000 at 8,2 to feed(2)"
  expect c.on([recovered(:west)]) == "west grabs 3000 at 1,1 to clear"

  // The dry pile at column 2 is the best place for west's load.
  expect c.on([c.grabbed(:west, 3000), c.grabbed(:east, 3000)]) == "east feeds 2; west drops at 1,2"
}

test "nothing is mixed until every hopper has been read" {
  var c = Controller.new(small_plant(unmixed))
  expect c.on([level(2, 12_000)]) == ""
  expect c.on([level(7, 12_000)]) == "west grabs 3000 at 2,2 to mix"
}

test "a silent sensor raises an alarm, and stops mixing" {
  var c = Controller.new(small_plant(unmixed))
  expect c.on([level(2, 12_000)]) == ""
  c.advance(301)
  expect c.on([level(7, 12_000)]) == "hopper 2 is overdue"
  expect c.on([level(2, 12_000)]) == "west grabs 3000 at 2,2 to mix"
}

test "mixing stops when a reading is overdue, and starts again with the next" {
  dry_piles = [(3, 2), (3, 3), (4, 2)].map(((column, row)) => pile(column, row, 3000, dry))
  plant = small_plant([pile(2, 2, 9000, 5000)] + dry_piles)
  var c = Controller.new(Plant { ..plant, hoppers: copy plant.hoppers[..1], level_timeout_s: 60 })
  expect c.on([level(2, 12_000)]) == "west grabs 3000 at 2,2 to mix"
  expect c.on([c.grabbed(:west, 3000)]) == "west drops at 3,2"
  c.advance(60)
  expect c.on([c.done(:west)]) == "west grabs 3000 at 2,2 to mix"
  expect c.at(61) == "hopper 2 is overdue"
  expect c.on([c.grabbed(:west, 3000)]) == "west drops at 3,3"
  expect c.on([c.done(:west)]) == "west parks at 0"
  expect c.on([c.done(:west)]) == ""
  expect c.at(200) == ""
  expect c.on([level(2, 12_000)]) == "west grabs 3000 at 2,2 to mix"
  expect c.at(260) == ""
  expect c.at(261) == "hopper 2 is overdue"
}

test "a silent hopper is fed by its last reading and what it has had since" {
  var c = start([pile(2, 2, 9000, good), pile(4, 1, 3000, wet)], level_timeout_s: 60)
  c.hear(level(2, 4000))
  expect c.at(61)
    == "hopper 2 is overdue; hopper 7 is overdue; "
      + "west grabs 3000 at 2,2 to feed(2); east grabs 3000 at 4,1 to clear"
  expect c.on([c.grabbed(:west, 3000)]) == "west feeds 2"
  expect c.on([c.done(:west)]) == "west grabs 3000 at 2,2 to feed(2)"
  expect c.on([c.grabbed(:west, 3000)]) == "west feeds 2"
  expect c.on([c.done(:west)]) == "west parks at 0"
  expect c.at(200) == ""
}

test "a held load is put down, then doors are given out, then hoppers topped up" {
  var c = start([pile(1, 1, 3000, good), pile(7, 2, 9000, good)])
  expect c.at(0) == "west grabs 3000 at 1,1 to clear"
  expect c.on([level(7, 9000), arrived("A", 100), c.grabbed(:west, 3000)])
    == "west drops at 1,2; A tips at 4; east grabs 3000 at 7,2 to feed(7)"
}

test "topping up comes before clearing, and clearing before mixing" {
  var c = start([pile(2, 2, 9000, good), pile(8, 1, 3000, good)])
  expect c.on([level(2, 9000)])
    == "west grabs 3000 at 2,2 to feed(2); east grabs 3000 at 8,1 to clear"

  c = start(unmixed + [pile(8, 1, 3000, good)])
  expect c.at(0) == "east grabs 3000 at 8,1 to clear; west grabs 3000 at 2,2 to mix"
}

test "a truck gets the door with least waste beneath it" {
  (trench, door) = each((4, 5), (5, 4))
  var c = start(with_full_storage(pile(trench, 1, 3000, good)))
  expect c.on([arrived("A", 100)]) == "A tips at {door}"
}

test "nothing is mixed while a truck waits" {
  var c = start(unmixed)
  expect c.on([arrived("A", 100), arrived("B", 100), arrived("C", 100)])
    == "A tips at 4; B tips at 5"
  expect c.on([left("C")]) == "west grabs 3000 at 2,2 to mix"
}

test "a timeout runs from its own order" {
  var c = start([pile(1, 2, 9000, good)])
  expect c.at(1000) == ""
  expect c.on([level(2, 0), arrived("A", 100)]) == "west grabs 3000 at 1,2 to feed(2); A tips at 4"
  expect c.at(1300) == ""
  expect c.at(1301) == "west is overdue"
  expect c.at(1900) == ""
  expect c.at(1901) == "A is overdue"
}

test "a wait runs from arrival until the truck gets a door or leaves" {
  var c = start([])
  c.advance(100)
  expect c.on(["A", "B", "C", "D", "E"].map(truck => arrived(truck, 0)))
    == "A tips at 4; B tips at 5"
  c.advance(150)
  expect c.on([tipped("A")]) == "C tips at 4"
  c.advance(200)
  expect c.on([left("D")]) == ""
  c.advance(300)

  // They've waited for 0, 0, 50, 100 and 200 seconds.
  report = Report.of(c.bunker)
  expect report.waits == Waits { mean_s: 70, longest_s: 200 }
  expect report.waiting_trucks == 1 and report.tipping_trucks == 2
}

test "a furnace's report is of what it was fed, and of how long it went short" {
  var c = start([pile(2, 2, 3000, good), pile(3, 2, 1000, wet)])
  expect c.on([level(2, 0)]) == "west grabs 3000 at 2,2 to feed(2)"
  expect c.on([c.grabbed(:west, 3000)]) == "west feeds 2"
  c.advance(40)
  expect c.on([c.done(:west)]) == "west grabs 1000 at 3,2 to feed(2)"
  expect c.on([c.grabbed(:west, 1000)]) == "west feeds 2"
  c.advance(100)
  c.hear(c.done(:west))
  expect Report.of(c.bunker).furnaces[0] == FurnaceReport {
    hopper: 2,
    fed_kg: 4000,
    mean_heat: 9000,
    heat_deviation: 1732,
    on_target_percent: 75,
    low_s: 100,
    empty_s: 40,
  }
}

test "a crane that can't put its load down takes no other" {
  plant = small_plant(with_full_storage(pile(1, 1, 9000, good)))
  var c = Controller.new(Plant { ..plant, grab_kg: 2999 })
  expect c.at(0) == "west grabs 2999 at 1,1 to clear"
  expect c.on([c.grabbed(:west, 3000)]) == "west parks at 0"
}

test "a locked door is given to no truck, and trucks keep their order" {
  var c = start([])
  expect c.on([lock(:door(4)), arrived("A", 0), arrived("B", 0), arrived("C", 0)])
    == "door 4 is safe; A tips at 5"
  expect c.on([lock(:door(5))]) == ""
  expect c.on([tipped("A")]) == "door 5 is safe"
  expect c.on([unlock(:door(4))]) == "B tips at 4"
}

test "cranes pass beneath a locked door, and clear its pile" {
  var c = start([pile(4, 1, 3000, good)])
  expect c.on([lock(:door(4))]) == "door 4 is safe; west grabs 3000 at 4,1 to clear"

  c = start([pile(8, 2, 3000, good)])
  expect c.on([lock(:door(4)), level(2, 0)]) == "door 4 is safe; east grabs 3000 at 8,2 to feed(2)"
  expect c.on([c.grabbed(:east, 3000)]) == "east feeds 2"
}

test "a truck that waits while every door is locked doesn't stop mixing" {
  var c = start(unmixed)
  expect c.on([lock(:door(4)), arrived("A", 0), arrived("B", 0)]) == "door 4 is safe; A tips at 5"
  expect c.on([lock(:door(5))]) == "west grabs 3000 at 2,2 to mix"
}

test "a locked hopper isn't fed, and holds up neither trucks nor mixing" {
  var c = start(unmixed)
  expect c.on([level(2, 0), lock(:hopper(2))]) == "hopper 2 is safe; west grabs 3000 at 2,2 to mix"

  c = start([pile(8, 2, 9000, good)])
  expect c.on([arrived("A", 0)]) == "A tips at 4"
  expect c.on([level(2, 0), arrived("B", 0)]) == ""
  expect c.on([lock(:hopper(2))]) == "hopper 2 is safe; B tips at 5"
}

test "a low hopper still comes before mixing while the other is locked" {
  var c = start(unmixed + [pile(7, 2, 9000, good)])
  expect c.on([lock(:hopper(2)), level(7, 4999)])
    == "hopper 2 is safe; east grabs 3000 at 7,2 to feed(7)"
}

test "a load that was grabbed for a locked hopper goes to another, or to storage" {
  (other_kg, said) = each((9000, "west feeds 7"), (9001, "west drops at 2,2"))
  var c = start([pile(2, 2, 3000, good)])
  expect c.on([level(2, 0)]) == "west grabs 3000 at 2,2 to feed(2)"
  expect c.on([lock(:hopper(2)), level(7, other_kg), c.grabbed(:west, 3000)])
    == "hopper 2 is safe; {said}"
}

test "a hopper adds no low or empty time from its lock until it's read after its unlock" {
  var c = start([])
  c.hear(level(2, 0))
  for (now, event) in [
    (10, lock(:hopper(2))),
    (100, level(2, 0)),
    (200, unlock(:hopper(2))),
    (300, level(2, 0)),
  ] {
    c.advance(now)
    c.hear(event)
  }

  c.advance(305)
  expect Report.of(c.bunker).furnaces[0] is FurnaceReport { low_s: 15, empty_s: 15, .. }
}

test "a locked hopper is never overdue, and counts as never read once it's unlocked" {
  dry_piles = [(3, 2), (3, 3), (4, 2)].map(((column, row)) => pile(column, row, 3000, dry))
  plant = small_plant([pile(2, 2, 9000, 5000)] + dry_piles)
  hoppers: List<HopperPlan> = [HopperPlan { ..plant.hoppers[0], column: 1 }, plant.hoppers[1]]
  var c = Controller.new(Plant { ..plant, hoppers, level_timeout_s: 60 }), said = List<Text>()
  for now in 1..=400 {
    c.advance(now)
    if now % 10 == 0 { c.hear(level(7, 12_000)) }
    if now == 10 { c.hear(lock(:hopper(1))) }
    if now == 200 { c.hear(unlock(:hopper(1))) }
    if now is 100 | 210 { c.hear(c.grabbed(:west, 3000)) }
    if now is 199 | 220 | 230 { c.hear(c.done(:west)) }
    said.extend(c.direct().map(command => "{now}: {describe(command)}"))
  }

  expect said == [
    "10: hopper 1 is safe",
    "10: west grabs 3000 at 2,2 to mix",
    "100: west drops at 3,2",
    "199: west grabs 3000 at 2,2 to mix",
    "210: west drops at 3,3",
    "220: west parks at 0",
    "261: hopper 1 is overdue",
  ]
}

test "a hopper that had its alarm before its lock has another after its unlock" {
  var c = start([], level_timeout_s: 60)
  expect c.at(61) == "hopper 2 is overdue; hopper 7 is overdue"
  expect c.on([lock(:hopper(2)), unlock(:hopper(2))]) == ""
  expect c.at(121) == ""
  expect c.at(122) == "hopper 2 is overdue"
}

test "a locked crane takes no new grab, and the other does its work" {
  (stock, level_kg, purpose) = each(
    (unmixed[..1], 0, "2,2 to feed(2)"),
    (unmixed[..1], 7000, "2,2 to feed(2)"),
    ([pile(1, 1, 3000, good)][..], 12_000, "1,1 to clear"),
    (unmixed[..], 12_000, "2,2 to mix"),
  )
  var c = start(stock)
  expect c.on([lock(:crane(:west)), level(2, level_kg)])
    == "west is safe; east grabs 3000 at {purpose}"
}

test "a locked crane puts its load down by the usual rules, and parks" {
  (level_kg, said) = each((12_000, "west drops at 1,2"), (4999, "west feeds 2"))
  var c = start([pile(1, 1, 9000, good)])
  expect c.on([lock(:crane(:east))]) == "east is safe; west grabs 3000 at 1,1 to clear"
  expect c.on([lock(:crane(:west)), level(2, level_kg), c.grabbed(:west, 3000)]) == said
  expect c.on([c.done(:west)]) == "west parks at 0"
  expect c.on([c.done(:west), unlock(:crane(:west))]).starts_with("west grabs")
}

test "trucks don't wait for a low hopper that only a locked crane could feed" {
  var c = start([pile(8, 2, 9000, good)])
  expect c.on([arrived("A", 0)]) == "A tips at 4"
  expect c.on([level(2, 0), arrived("B", 0), lock(:crane(:west))]) == "west is safe"
  expect c.on([lock(:crane(:east))]) == "east is safe; B tips at 5"
}

test "each safe comes after the alarms and before the orders, in the order of locking" {
  var c = start([pile(4, 1, 3000, good)], level_timeout_s: 60)
  c.advance(61)
  expect c.on([
    lock(:door(5)),
    lock(:crane(:west)),
    lock(:door(4)),
    lock(:hopper(2)),
    unlock(:door(4)),
  ])
    == "hopper 7 is overdue; door 5 is safe; west is safe; hopper 2 is safe; "
      + "east grabs 3000 at 4,1 to clear"
  expect c.at(62) == ""
  expect c.on([unlock(:door(5)), lock(:door(5))]) == "door 5 is safe"
}

test "nothing is safe just because its crane or its truck is overdue" {
  var c = start([pile(2, 2, 3000, good)])
  expect c.on([level(2, 0), arrived("A", 0)]) == "west grabs 3000 at 2,2 to feed(2); A tips at 4"
  expect c.on([c.grabbed(:west, 3000)]) == "west feeds 2"
  expect c.on([lock(:crane(:west)), lock(:door(4)), lock(:hopper(2))]) == ""
  expect c.at(901) == "west is overdue; A is overdue"
  expect c.on([c.stalled(:west, 2)]) == "west is safe; hopper 2 is safe"
  expect c.on([left("A", door: 4)]) == "door 4 is safe"
}

test "a crane in its bay isn't safe while it holds a load" {
  plant = small_plant(with_full_storage(pile(1, 1, 3000, good)))
  var c = Controller.new(Plant { ..plant, grab_kg: 2999 })
  expect c.at(0) == "west grabs 2999 at 1,1 to clear"
  expect c.on([lock(:crane(:west)), c.grabbed(:west, 3000)]) == "west parks at 0"
  expect c.on([c.done(:west)]) == ""
  expect c.on([level(2, 9000)]) == "west feeds 2"
  expect c.on([c.done(:west)]) == "west parks at 0"
  expect c.on([c.done(:west)]) == "west is safe"
}

test "a stalled crane is safe with its load, and stays put until it's unlocked and has recovered" {
  var c = start([pile(1, 2, 3000, good)])
  expect c.on([level(2, 0)]) == "west grabs 3000 at 1,2 to feed(2)"
  expect c.on([c.grabbed(:west, 3000)]) == "west feeds 2"
  expect c.on([c.stalled(:west, 1), lock(:crane(:west))]) == "west is safe"
  (first, second) =
    each((recovered(:west), unlock(:crane(:west))), (unlock(:crane(:west)), recovered(:west)))
  expect c.on([first]) == ""
  expect c.on([second]) == "west feeds 2"
}

test "a crane that recovers in the very second of its lock is safe where it stalled" {
  var c = start([pile(1, 2, 3000, good)])
  expect c.on([level(2, 0)]) == "west grabs 3000 at 1,2 to feed(2)"
  expect c.on([c.stalled(:west, 1), lock(:crane(:west)), recovered(:west)]) == "west is safe"
}

test "trucks don't wait for a safe crane to get out of a low hopper's way" {
  var c = start([pile(2, 2, 9000, good), pile(8, 2, 9000, good)])
  expect c.on([level(2, 0)]) == "west grabs 3000 at 2,2 to feed(2)"
  expect c.on([c.stalled(:west, 2), lock(:crane(:west))]) == "west is safe"
  expect c.on([recovered(:west), arrived("A", 100)]) == "A tips at 4"
}

test "a truck that waits for a safe crane's door doesn't stop mixing" {
  (side, door, wet_at, dry_at) = each((Side.west, 1, 6, 7), (Side.east, 8, 3, 2))
  stock = [pile(door, 1, 3000, good), pile(wet_at, 2, 3000, 5000), pile(dry_at, 2, 3000, dry)]
  var c = Controller.new(Plant { ..small_plant(stock), doors: [door] })
  expect c.at(0) == "{side} grabs 3000 at {door},1 to clear"
  expect c.on([c.stalled(side, door), arrived("A", 0), level(2, 12_000), level(7, 12_000)]) == ""
  expect c.on([lock(:crane(side))])
    == "{side} is safe; {side.other()} grabs 3000 at {wet_at},2 to mix"
}

test "a request comes after held loads and doors, and before topping up, clearing and mixing" {
  var c = start([pile(1, 1, 3000, good), pile(7, 2, 9000, good), pile(8, 3, 2999, good)])
  expect c.at(0) == "west grabs 3000 at 1,1 to clear"
  expect c.on([request(8, 3), level(7, 9000), arrived("A", 100), c.grabbed(:west, 3000)])
    == "west drops at 1,2; A tips at 4; east grabs 2999 at 8,3 to mix"

  c = start(unmixed + [pile(3, 1, 3000, good), pile(1, 3, 9000, good)])
  expect c.on([request(1, 3)]) == "west grabs 3000 at 1,3 to mix; east grabs 3000 at 3,1 to clear"
}

test "the oldest request goes first, to the crane that's nearer where it stands" {
  stock = [1, 4, 5, 8].map(column => pile(column, 2, 9000, good))
  var c = start(stock)
  expect c.on([request(8, 2), request(4, 2), request(1, 2)])
    == "east grabs 3000 at 8,2 to mix; west grabs 3000 at 4,2 to mix"
  expect c.on([c.grabbed(:west, 0), c.grabbed(:east, 0), request(5, 2)])
    == "west grabs 3000 at 1,2 to mix; east grabs 3000 at 5,2 to mix"
  expect c.on([c.grabbed(:west, 0), c.grabbed(:east, 0), request(4, 2)])
    == "east grabs 3000 at 4,2 to mix; west parks at 0"
}

test "a request waits until no hopper is low, even with a crane to spare" {
  var c = start([pile(2, 2, 9000, good), pile(7, 2, 9000, good)])
  expect c.on([request(2, 2), level(7, 1999)]) == "east grabs 3000 at 7,2 to feed(7)"
  expect c.on([c.grabbed(:east, 3000)]) == "east feeds 7"
  expect c.on([c.done(:east)]) == "east grabs 3000 at 7,2 to feed(7)"
  expect c.on([c.grabbed(:east, 3000)]) == "east feeds 7"
  expect c.on([c.done(:east)]) == "west grabs 3000 at 2,2 to mix; east grabs 3000 at 7,2 to feed(7)"
}

test "a request waits until every unlocked hopper has been read, and other work doesn't" {
  var c = Controller.new(small_plant([pile(2, 2, 9000, good), pile(8, 1, 3000, good)]))
  expect c.on([level(2, 12_000), request(2, 2)]) == "east grabs 3000 at 8,1 to clear"
  expect c.on([each(level(7, 12_000), lock(:hopper(7)))]).ends_with("west grabs 3000 at 2,2 to mix")
}

test "a request waits while a reading is overdue" {
  var c = start([pile(2, 2, 9000, good)], level_timeout_s: 60)
  c.advance(61)
  expect c.on([level(2, 12_000), request(2, 2)]) == "hopper 7 is overdue"
  expect c.on([level(7, 12_000)]) == "west grabs 3000 at 2,2 to mix"
}

test "a request waits while both cranes hold loads that they can't put down" {
  plant = small_plant(with_full_storage(pile(1, 1, 9000, good)) + [pile(8, 1, 3000, good)])
  var c = Controller.new(Plant { ..plant, grab_kg: 2999 })
  expect c.on([level(2, 12_000), level(7, 12_000)])
    == "west grabs 2999 at 1,1 to clear; east grabs 2999 at 8,1 to clear"
  expect c.on([request(3, 2), c.grabbed(:west, 3000), c.grabbed(:east, 3000)])
    == "west parks at 0; east parks at 9"
  expect c.on([c.done(:west), c.done(:east)]) == ""
  expect c.on([level(2, 9000)]) == "west feeds 2"
  expect c.on([c.done(:west)]) == "west grabs 2999 at 3,2 to mix"
}

test "a grab that was asked for goes to a hopper that falls low" {
  var c = start([pile(3, 2, 3000, good)])
  expect c.on([request(3, 2)]) == "west grabs 3000 at 3,2 to mix"
  expect c.on([level(2, 4999), c.grabbed(:west, 3000)]) == "west feeds 2"
}

test "a grab for a hopper doesn't end its pile's request" {
  var c = start([pile(2, 2, 4000, good)])
  expect c.on([request(2, 2), level(2, 4999)]) == "west grabs 3000 at 2,2 to feed(2)"
  expect c.on([c.grabbed(:west, 3000)]) == "west feeds 2"
  expect c.on([c.done(:west)]) == "west grabs 1000 at 2,2 to mix"
}

test "a request that no crane can get to holds up neither a later one nor the worker's own mixing" {
  var c = start(unmixed + [pile(1, 3, 9000, good), pile(8, 2, 9000, good)])
  expect c.on([lock(:crane(:east)), arrived("A", 0), request(8, 2), request(1, 3)])
    == "east is safe; A tips at 4; west grabs 3000 at 1,3 to mix"
  expect c.on([c.grabbed(:west, 0)]) == "west grabs 3000 at 2,2 to mix"
  expect c.on([c.grabbed(:west, 3000), tipped("A")]) == "west drops at 3,2"
  expect c.on([c.done(:west)]) == "west grabs 3000 at 8,2 to mix"
}
