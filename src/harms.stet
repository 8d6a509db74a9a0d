// What must never happen, said of the transcript itself. These claims don't mention the ledger, so
// they'd catch a mistake in it too.
import ./controller { Command, Controller }
import ./ledger { Remark, keeps_rules, named, replay }
import ./locks { Part, PartName }
import ./orders { Order }
import ./plant { Cell, Plant }
import ./trucks { Tipping }

// A crane is only sent into part of an earlier order's stretch once that order has been answered.
pub proof fn no_crane_is_sent_at_another(controller: Controller, earlier: Int, later: Int) {
  require 0 <= earlier < later < controller.transcript.size
  claim if controller.transcript[earlier] is :sent(:crane(first))
      and controller.transcript[later] is :sent(:crane(second))
      and first.stretch.from <= second.stretch.to
      and second.stretch.from <= first.stretch.to {
    is_answered(first, controller.transcript[earlier..later])
  }

  held_so_far(controller.bunker.plant, controller.transcript, later)
  order_stays_open(controller.bunker.plant, controller.transcript[..later], earlier)
}

// A crane is only sent beneath a door once each truck that was told to tip there has tipped, or has
// left that very door.
pub proof fn no_crane_is_sent_under_a_truck(controller: Controller, earlier: Int, later: Int) {
  require 0 <= earlier < later < controller.transcript.size
  claim if controller.transcript[earlier] is :sent(:tip(tip))
      and controller.transcript[later] is :sent(:crane(order))
      and order.stretch.from <= tip.door <= order.stretch.to {
    has_gone(tip, controller.transcript[earlier..later])
  }

  held_so_far(controller.bunker.plant, controller.transcript, later)
  door_stays_open(controller.bunker.plant, controller.transcript[..later], earlier)
}

// A truck is only told to tip above an order's stretch once that order has been answered.
pub proof fn no_truck_tips_onto_a_crane(controller: Controller, earlier: Int, later: Int) {
  require 0 <= earlier < later < controller.transcript.size
  claim if controller.transcript[earlier] is :sent(:crane(order))
      and controller.transcript[later] is :sent(:tip(tip))
      and order.stretch.from <= tip.door <= order.stretch.to {
    is_answered(order, controller.transcript[earlier..later])
  }

  held_so_far(controller.bunker.plant, controller.transcript, later)
  order_stays_open(controller.bunker.plant, controller.transcript[..later], earlier)
}

// No grab is ordered for mixing while any unlocked hopper's reading is overdue.
pub proof fn nothing_is_mixed_on_an_old_reading(controller: Controller, at: Int) {
  require 0 <= at < controller.transcript.size

  spec plant = controller.bunker.plant
  spec before = controller.transcript[..at]
  claim if controller.transcript[at] is :sent(:crane(order)) and order.move.is_mixing() {
    every hopper in plant.hoppers {
      is_locked_after(:hopper(hopper.column), plant, before)
        or time_after(before) - last_read_at(hopper.column, before) <= plant.level_timeout_s
    }
  }

  held_so_far(plant, controller.transcript, at)
  readings_fall_due(plant, before)
  locks_are_kept(plant, before)
}

// By the time of a `safe`, each order for that crane and each feed to that hopper has been
// answered, and each truck that was told to tip at that door has gone.
pub proof fn nothing_is_under_way_at_a_safe(controller: Controller, earlier: Int, later: Int) {
  require 0 <= earlier < later < controller.transcript.size
  claim if controller.transcript[earlier] is :sent(command)
      and controller.transcript[later] is :sent(:safe(part))
      and endangers(command, part) {
    command is :crane(order) and is_answered(order, controller.transcript[earlier..later])
      or command is :tip(tip) and has_gone(tip, controller.transcript[earlier..later])
  }

  held_so_far(controller.bunker.plant, controller.transcript, later)
  order_stays_open(controller.bunker.plant, controller.transcript[..later], earlier)
  door_stays_open(controller.bunker.plant, controller.transcript[..later], earlier)
}

// After a `safe`, none of those is sent until that very part has been unlocked.
pub proof fn nothing_starts_after_a_safe(controller: Controller, earlier: Int, later: Int) {
  require 0 <= earlier < later < controller.transcript.size
  claim if controller.transcript[earlier] is :sent(:safe(part))
      and controller.transcript[later] is :sent(command)
      and endangers(command, part) {
    is_unlocked_in(part, controller.transcript[earlier..later])
  }

  held_so_far(controller.bunker.plant, controller.transcript, later)
  part_stays_safe(controller.bunker.plant, controller.transcript[..later], earlier)
}

// Once a pile has had a grab ordered for mixing, it's owed no other until it's asked for again.
pub proof fn no_request_outlives_its_grab(controller: Controller, cell: Cell) {
  claim if controller.bunker.requests.has(cell) {
    is_asked_for_since_mixed(cell, controller.transcript)
  }

  requests_are_fresh(controller.bunker.plant, controller.transcript, cell)
}

// No correction hides in the kilograms received, and no truck's load is lost among the corrections.
pub proof fn every_kilogram_is_accounted_for(controller: Controller) {
  claim controller.bunker.pit.received_kg - controller.bunker.pit.corrected_kg
    == opening_kg(controller.bunker.plant) + tipped_kg(controller.transcript)

  weights_are_kept(controller.bunker.plant, controller.transcript)
}

spec fn endangers(command: Command, part: Part) -> Bool {
  match part {
    :hopper(column) => command is :crane(order) and order.move is :feed(fed) and fed == column
    :door(column) => command is :tip(tip) and tip.door == column
    :crane(side) => command is :crane(order) and order.crane == side
  }
}

spec fn is_unlocked_in(part: Part, remarks: [Remark]) -> Bool {
  any remark in remarks { remark is :heard(:unlock(name), _) and names(name, part) }
}

spec fn time_after(transcript: [Remark]) -> Int {
  last = transcript.last() else return 0
  if last is :clock(now) { now } else { time_after(transcript[..transcript.size - 1]) }
}

// This is the start, if the hopper hasn't been read.
spec fn last_read_at(hopper: Int, transcript: [Remark]) -> Int {
  last = transcript.last() else return 0
  before = transcript[..transcript.size - 1]
  if last is :heard(:level(it), _) and it.hopper == hopper { return time_after(before) }
  last_read_at(hopper, before)
}

// Whether the last word on the part was that it's locked.
spec fn is_locked_after(part: Part, plant: Plant, transcript: [Remark]) -> Bool {
  last = transcript.last() else return plant.locked.any(name => named(name) == part)
  if last is :heard(:lock(name), _) and names(name, part) { return true }
  if last is :heard(:unlock(name), _) and names(name, part) { return false }
  is_locked_after(part, plant, transcript[..transcript.size - 1])
}

spec fn names(name: PartName, part: Part) -> Bool {
  match part {
    :hopper(column) => name.hopper == column
    :door(column) => name.door == column
    :crane(side) => name.crane == side
  }
}

spec fn is_asked_for_since_mixed(cell: Cell, transcript: [Remark]) -> Bool {
  last = transcript.last() else return false
  if last is :heard(:mix(it), _) and it.column == cell.column and it.row == cell.row { return true }
  if last is :sent(:crane(order)) and order.move is :grab(at, _, :mix) and at == cell {
    return false
  }

  is_asked_for_since_mixed(cell, transcript[..transcript.size - 1])
}

spec fn opening_kg(plant: Plant) -> Int {
  plant.stock.sum(pile => pile.layers.sum(layer => layer.kg))
}

spec fn tipped_kg(transcript: [Remark]) -> Int {
  last = transcript.last() else return 0
  before = transcript[..transcript.size - 1]
  tipped_kg(before) + if last is :heard(:tipped(it), _) { arrival_kg(it.truck, before) } else { 0 }
}

// What the last truck of that name weighed when it arrived.
spec fn arrival_kg(name: Str, transcript: [Remark]) -> Int {
  last = transcript.last() else return 0
  if last is :heard(:arrived(it), _) and it.truck == name { return it.kg }
  arrival_kg(name, transcript[..transcript.size - 1])
}

pub spec fn is_answered(order: Order, remarks: [Remark]) -> Bool {
  any remark in remarks {
    remark is :heard(:grabbed(it), _) and it.order == order.id
      or remark is :heard(:done(it), _) and it.order == order.id
      or remark is :heard(:stalled(it), _) and it.order == order.id
  }
}

pub spec fn has_gone(tip: Tipping, remarks: [Remark]) -> Bool {
  any remark in remarks {
    remark is :heard(:tipped(it), _) and it.truck == tip.truck.name
      or remark is :heard(:left(it), _) and it.truck == tip.truck.name and it.door == tip.door
  }
}

proof fn held_so_far(plant: Plant, transcript: [Remark], at: Int) {
  require keeps_rules(plant, transcript) and 0 <= at < transcript.size
  claim keeps_rules(plant, transcript[..at])
  claim if transcript[at] is :sent(command) { replay(plant, transcript[..at]).allows(command) }

  if at < transcript.size - 1 { held_so_far(plant, transcript[..transcript.size - 1], at) }
}

proof fn orders_are_their_cranes(plant: Plant, transcript: [Remark]) {
  claim if replay(plant, transcript).west.order is some(order) { order.crane is :west }
  claim if replay(plant, transcript).east.order is some(order) { order.crane is :east }

  if transcript.size > 0 {
    orders_are_their_cranes(plant, transcript[..transcript.size - 1])
  }
}

proof fn order_stays_open(plant: Plant, transcript: [Remark], at: Int) {
  require keeps_rules(plant, transcript) and 0 <= at < transcript.size
  claim if transcript[at] is :sent(:crane(order)) and not is_answered(order, transcript[at..]) {
    replay(plant, transcript).crane(order.crane).order == order
  }

  before = transcript[..transcript.size - 1]
  orders_are_their_cranes(plant, before)
  if at < before.size { order_stays_open(plant, before, at) }
}

proof fn door_stays_open(plant: Plant, transcript: [Remark], at: Int) {
  require keeps_rules(plant, transcript) and 0 <= at < transcript.size
  claim if transcript[at] is :sent(:tip(tip)) and not has_gone(tip, transcript[at..]) {
    any open in replay(plant, transcript).tipping {
      open.door == tip.door and open.truck.name == tip.truck.name
    }
  }

  before = transcript[..transcript.size - 1]
  if at < before.size { door_stays_open(plant, before, at) }
}

proof fn part_stays_safe(plant: Plant, transcript: [Remark], at: Int) {
  require keeps_rules(plant, transcript) and 0 <= at < transcript.size
  claim if transcript[at] is :sent(:safe(part)) and not is_unlocked_in(part, transcript[at..]) {
    any lock in replay(plant, transcript).locks { lock.part == part and lock.is_announced }
  }

  before = transcript[..transcript.size - 1]
  if at < before.size { part_stays_safe(plant, before, at) }
}

proof fn weights_are_kept(plant: Plant, transcript: [Remark]) {
  require keeps_rules(plant, transcript)

  spec ledger = replay(plant, transcript)
  claim every truck in ledger.waiting { truck.kg == arrival_kg(truck.name, transcript) }
  claim every open in ledger.tipping { open.truck.kg == arrival_kg(open.truck.name, transcript) }
  claim ledger.received_kg - ledger.corrected_kg == opening_kg(plant) + tipped_kg(transcript)

  if transcript.size > 0 { weights_are_kept(plant, transcript[..transcript.size - 1]) }
}

proof fn readings_fall_due(plant: Plant, transcript: [Remark]) {
  require keeps_rules(plant, transcript)

  spec ledger = replay(plant, transcript)
  claim ledger.now == time_after(transcript) and ledger.hoppers.size == plant.hoppers.size
  claim every at, hopper in ledger.hoppers {
    hopper.column == plant.hoppers[at].column
      and (hopper.level_kg is none
        or hopper.due_at <= last_read_at(hopper.column, transcript) + plant.level_timeout_s)
      and hopper.due_at <= ledger.now + plant.level_timeout_s
  }

  if transcript.size > 0 { readings_fall_due(plant, transcript[..transcript.size - 1]) }
}

proof fn locks_are_kept(plant: Plant, transcript: [Remark]) {
  require keeps_rules(plant, transcript)
  claim every part: Part {
    replay(plant, transcript).is_locked(part) == is_locked_after(part, plant, transcript)
  }

  if transcript.size > 0 { locks_are_kept(plant, transcript[..transcript.size - 1]) }
}

proof fn requests_are_fresh(plant: Plant, transcript: [Remark], cell: Cell) {
  claim if replay(plant, transcript).requests.has(cell) {
    is_asked_for_since_mixed(cell, transcript)
  }

  if transcript.size > 0 {
    requests_are_fresh(plant, transcript[..transcript.size - 1], cell)
  }
}
