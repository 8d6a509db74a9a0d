// The rules, as someone would check them who knew only the plant file, all that was said and when.
// The controller proves that it keeps them, and that its books always match this ledger.
//
// None of this is built. It's meant to be read against SPEC.md, so it calls none of the code that
// it judges.
import ./bunker { Bunker }
import ./controller { Command }
import ./events { Event }
import ./hoppers { Hopper }
import ./locks { Lock, Part, PartName }
import ./orders { Move, Order, Purpose, Side }
import ./pit { Pit, gains, gives }
import ./plant { Cell, Column, Plant, Row }
import ./rail { Crane }
import ./trucks { Truck }

// An entry in a transcript. An event that was refused isn't in it. `clock` gives the seconds since
// the start.
pub type Remark = heard(Event, Piles) | sent(Command) | clock(Int)

// The ledger keeps only the pit's total, so an event comes with the books' piles on each side of
// it.
pub data Piles { before: Pit, after: Pit }

pub spec fn heard(event: Event, before: Pit, after: Pit) -> Remark {
  :heard(event, Piles { before, after })
}

pub spec fn booked_kg(pit: Pit, column: Int, row: Int) -> Size {
  at = pit.cells.find_where(cell => cell.column == column and cell.row == row) else return 0
  pit.piles[at].kg
}

// `column` is where the crane last said that it stood, and `order` is one that it hasn't answered.
pub spec data CraneEntry { column: Int, order: Order?, is_stalled: Bool, held_kg: Int }

// A truck's weight is the one that it arrived with.
pub spec data TruckEntry { name: Text, kg: Int }

pub spec data DoorEntry { truck: TruckEntry, door: Column }

// `level_kg` is the last reading and all that has been fed since, or none before the first reading.
// A reading is overdue after `due_at`, and `has_alarm` says that the plant has been told so.
pub spec data HopperEntry {
  column: Column,
  min_kg: Int,
  level_kg: Int?,
  fed_kg: Int,
  due_at: Int,
  has_alarm: Bool,
}

pub spec data Ledger {
  now: Int,
  west: CraneEntry,
  east: CraneEntry,
  east_bay: Int,
  // In the order that they arrived.
  waiting: List<TruckEntry>,
  // Those that have been told to tip, and haven't gone.
  tipping: List<DoorEntry>,
  hoppers: List<HopperEntry>,
  // In the order of locking.
  locks: List<Lock>,
  // The piles that have been asked for and have had no grab for mixing since, oldest first.
  requests: List<Cell>,
  received_kg: Int,
  corrected_kg: Int,
  fed_kg: Int,
  in_pit_kg: Int,
}

// What the transcript adds up to.
pub spec fn replay(plant: Plant, transcript: [Remark]) -> Ledger {
  last = transcript.last() else return at_start(plant)
  before = replay(plant, transcript[..transcript.size - 1])
  match last {
    :heard(event, piles) =>
      before.after_event(event, piles.before, plant).without_empty_requests(piles.after)
    :sent(command) => before.after_command(command)
    :clock(now) => Ledger { ..before, now }
  }
}

// Whether each event fitted, and each command was allowed, by all that had been said before it.
pub spec fn keeps_rules(plant: Plant, transcript: [Remark]) -> Bool {
  last = transcript.last() else return true
  before = transcript[..transcript.size - 1]
  keeps_rules(plant, before) and match last {
    :heard(event, piles) => replay(plant, before).accepts(event, piles.before, plant)
    :sent(command) => replay(plant, before).allows(command)
    :clock(now) => now >= replay(plant, before).now
  }
}

pub spec fn at_start(plant: Plant) -> Ledger {
  stock_kg = plant.stock.sum(pile => pile.layers.sum(layer => layer.kg))
  Ledger {
    now: 0,
    west: standing_at(0, 0),
    east: standing_at(plant.columns + 1, 0),
    east_bay: plant.columns + 1,
    waiting: [],
    tipping: [],
    hoppers: plant.hoppers.map(plan => HopperEntry {
      column: plan.column,
      min_kg: plan.min_kg,
      level_kg: none,
      fed_kg: 0,
      due_at: plant.level_timeout_s,
      has_alarm: false,
    }),
    locks: plant.locked.filter_map(name => named(name)).map(part => Lock { part }),
    requests: [],
    received_kg: stock_kg,
    corrected_kg: 0,
    fed_kg: 0,
    in_pit_kg: stock_kg,
  }
}

pub spec fn Ledger.allows(self, command: Command) -> Bool {
  match command {
    :crane(order) => {
      crane = @crane(order.crane)
      crane.order is none
        and not crane.is_stalled
        and not @is_halted(order.crane)
        and order.stretch.from <= crane.column <= order.stretch.to
        and order.stretch.from <= goal(order.move) <= order.stretch.to
        and match order.crane {
          :west => order.stretch.to < @east.west_end()
          :east => @west.east_end() < order.stretch.from
        }
        and every open in @tipping {
          open.door < order.stretch.from or order.stretch.to < open.door
        }
        and not @is_for_a_locked_part(order)
        and if order.move is :grab(cell, _, purpose) and not is_urgent(cell, purpose) {
          every hopper in @hoppers {
            @is_locked(:hopper(hopper.column))
              or hopper.level_kg is some(kg) and kg >= hopper.min_kg and @now <= hopper.due_at
          }
        }
    }
    :tip(tip) => @waiting.first() is some(first)
      and first.name == tip.truck.name
      and first.kg == tip.truck.load.kg
      and not @is_locked(:door(tip.door))
      and not @west.may_be_at(tip.door)
      and not @east.may_be_at(tip.door)
      and every open in @tipping { open.door != tip.door }
    :crane_alarm(_) | :door_alarm(_) => true
    :hopper_alarm(column) => @place_of_silence(column) is not none
    :safe(part) => @first_safe_due() is some(at) and @locks[at].part == part
  }
}

spec fn Ledger.first_safe_due(self) -> Int? { @locks.find_where(lock => @is_safe_due(lock)) }

pub spec fn Ledger.is_safe_due(self, lock: Lock) -> Bool {
  not lock.is_announced and match lock.part {
    :hopper(column) => not @west.is_feeding(column) and not @east.is_feeding(column)
    :door(column) => every open in @tipping { open.door != column }
    :crane(side) => {
      crane = @crane(side)
      bay = if side is :west { 0 } else { @east_bay }
      crane.order is none
        and (crane.column == bay and crane.held_kg == 0 or crane.is_stalled or lock.has_recovered)
    }
  }
}

spec fn Ledger.is_for_a_locked_part(self, order: Order) -> Bool {
  order.move is :feed(column) | :grab(_, _, :feed(column)) and @is_locked(:hopper(column))
    or order.move is :grab(_, _, _) and @is_locked(:crane(order.crane))
}

// The grabs that may be ordered while a hopper is low: for a hopper, or to clear the trench.
spec fn is_urgent(cell: Cell, purpose: Purpose) -> Bool {
  purpose is :feed(_) or purpose is :clear and cell.row == 1
}

pub spec fn Ledger.accepts(self, event: Event, pit: Pit, plant: Plant) -> Bool {
  match event {
    :arrived(it) => not @is_here(it.truck) and it.kg <= plant.pile_kg
    :tipped(it) => @place_at_doors(it.truck) is not none
    :left(it) => if @place_in_queue(it.truck) is not none {
      it.door is none
    } else {
      @place_at_doors(it.truck) is some(at) and it.door == @tipping[at].door
    }
    :grabbed(it) => @open_order(it.order) is some(order)
      and order.move is :grab(_, _, _)
      and it.kg <= @in_pit_kg + plant.grab_kg
    :done(it) => @open_order(it.order) is some(order) and order.move is not :grab(_, _, _)
    :stalled(it) => @open_order(it.order) is not none and not @is_off_course(event)
    :recovered(it) => @crane(it.crane).is_stalled
    :level(it) => @place_of_hopper(it.hopper) is not none
    :surveyed(it) => 1 <= it.column <= plant.columns
      and 1 <= it.row <= plant.rows
      and it.kg <= plant.pile_kg
      and not (it.row == 1 and any open in @tipping { open.door == it.column })
      and not @west.is_sent_to_pile(it.column, it.row)
      and not @east.is_sent_to_pile(it.column, it.row)
    :lock(name) => named(name) is some(part) and has_part(plant, part) and not @is_locked(part)
    :unlock(name) => named(name) is some(part) and has_part(plant, part) and @is_locked(part)
    :mix(it) => 1 <= it.column <= plant.columns
      and 2 <= it.row <= plant.rows
      and booked_kg(pit, it.column, it.row) > 0
      and every cell in @requests { cell.column != it.column or cell.row != it.row }
  }
}

// This is none if there's no name, or more than one.
pub spec fn named(name: PartName) -> Part? {
  if name.hopper is some(column) and name.door is none and name.crane is none {
    return :hopper(column)
  }

  if name.door is some(column) and name.hopper is none and name.crane is none {
    return :door(column)
  }

  if name.crane is some(side) and name.hopper is none and name.door is none { return :crane(side) }
  none
}

spec fn has_part(plant: Plant, part: Part) -> Bool {
  match part {
    :hopper(column) => any hopper in plant.hoppers { hopper.column == column }
    :door(column) => any door in plant.doors { door == column }
    :crane(_) => true
  }
}

pub spec fn Ledger.is_off_course(self, event: Event) -> Bool {
  event is :stalled(it)
    and @open_order(it.order) is some(order)
    and not (order.stretch.from <= it.column <= order.stretch.to)
}

// An alarm frees nothing.
pub spec fn Ledger.after_command(self, command: Command) -> Ledger {
  match command {
    :crane(order) => {
      ordered = @with_crane(order.crane, CraneEntry { ..@crane(order.crane), order })
      :grab(cell, _, :mix) = order.move else return ordered
      Ledger { ..ordered, requests: @requests.filter(asked => asked != cell) }
    }
    :tip(tip) => {
      truck = @waiting.first() else return self
      Ledger {
        ..self,
        waiting: @waiting[1..],
        tipping: @tipping + [DoorEntry { truck, door: tip.door }],
      }
    }
    :crane_alarm(_) | :door_alarm(_) => self
    :hopper_alarm(column) => {
      at = @place_of_silence(column) else return self
      hopper = HopperEntry { ..@hoppers[at], has_alarm: true }
      Ledger { ..self, hoppers: @hoppers.with_item_at(at, hopper) }
    }
    :safe(_) => {
      at = @first_safe_due() else return self
      Ledger { ..self, locks: @locks.with_item_at(at, Lock { ..@locks[at], is_announced: true }) }
    }
  }
}

pub spec fn Ledger.after_event(self, event: Event, pit: Pit, plant: Plant) -> Ledger {
  match event {
    :arrived(it) => Ledger {
      ..self,
      waiting: @waiting + [TruckEntry { name: it.truck, kg: it.kg }],
    }
    :tipped(it) => {
      at = @place_at_doors(it.truck) else return self
      kg = @tipping[at].truck.kg
      Ledger {
        ..self,
        tipping: @tipping.without(at),
        received_kg: @received_kg + kg,
        in_pit_kg: @in_pit_kg + kg,
      }
    }
    :left(it) => {
      if @place_in_queue(it.truck) is some(at) {
        return Ledger { ..self, waiting: @waiting.without(at) }
      }

      at = @place_at_doors(it.truck) else return self
      Ledger { ..self, tipping: @tipping.without(at) }
    }
    :grabbed(it) => {
      order = @open_order(it.order) else return self
      crane = standing_at(goal(order.move), @crane(order.crane).held_kg + it.kg)
      lifted = Ledger { ..@with_crane(order.crane, crane), in_pit_kg: @in_pit_kg - it.kg }
      if it.kg > @in_pit_kg { lifted.corrected_by(it.kg - @in_pit_kg) } else { lifted }
    }
    :done(it) => @after_done(it.order)
    :stalled(it) => {
      order = @open_order(it.order) else return self
      @with_crane(order.crane, CraneEntry {
        ..@crane(order.crane),
        column: it.column,
        order: none,
        is_stalled: true,
      })
    }
    :recovered(it) => Ledger {
      ..@with_crane(it.crane, CraneEntry { ..@crane(it.crane), is_stalled: false }),
      locks: @locks.map(lock => Lock {
        ..lock,
        has_recovered: lock.has_recovered or lock.part == :crane(it.crane),
      }),
    }
    :level(it) => {
      at = @place_of_hopper(it.hopper) else return self
      due_at = @now + plant.level_timeout_s
      hopper = HopperEntry { ..@hoppers[at], level_kg: it.kg, due_at, has_alarm: false }
      Ledger { ..self, hoppers: @hoppers.with_item_at(at, hopper) }
    }
    :surveyed(it) => @corrected_by(it.kg - booked_kg(pit, it.column, it.row))
    :lock(name) => {
      part = named(name) else return self
      Ledger { ..self, locks: @locks + [Lock { part }] }
    }
    :unlock(name) => if named(name) is some(part) { @after_unlock(part, plant) } else { self }
    :mix(it) => {
      column = Column.of(it.column) else return self
      row = Row.of(it.row) else return self
      Ledger { ..self, requests: @requests + [Cell { column, row }] }
    }
  }
}

pub spec fn Ledger.without_empty_requests(self, pit: Pit) -> Ledger {
  Ledger { ..self, requests: @requests.filter(cell => booked_kg(pit, cell.column, cell.row) > 0) }
}

// A hopper then counts as never read, and its timeout starts afresh.
spec fn Ledger.after_unlock(self, part: Part, plant: Plant) -> Ledger {
  unlocked = Ledger { ..self, locks: @locks.filter(lock => lock.part != part) }
  :hopper(column) = part else return unlocked
  at = @place_of_hopper(column) else return unlocked
  due_at = @now + plant.level_timeout_s
  hopper = HopperEntry { ..@hoppers[at], level_kg: none, due_at, has_alarm: false }
  Ledger { ..unlocked, hoppers: @hoppers.with_item_at(at, hopper) }
}

spec fn Ledger.corrected_by(self, kg: Int) -> Ledger {
  Ledger {
    ..self,
    received_kg: @received_kg + kg,
    corrected_kg: @corrected_kg + kg,
    in_pit_kg: @in_pit_kg + kg,
  }
}

spec fn Ledger.after_done(self, id: Int) -> Ledger {
  order = @open_order(id) else return self
  kg = @crane(order.crane).held_kg
  emptied = @with_crane(order.crane, standing_at(goal(order.move), 0))
  match order.move {
    :drop(_) => Ledger { ..emptied, in_pit_kg: @in_pit_kg + kg }
    :feed(column) => {
      at = @place_of_hopper(column) else return self
      hoppers = @hoppers.with_item_at(at, @hoppers[at].after_feed(kg))
      Ledger { ..emptied, hoppers, fed_kg: @fed_kg + kg }
    }
    :park(column) => @with_crane(order.crane, standing_at(column, kg))
    :grab(_, _, _) => self
  }
}

spec fn HopperEntry.after_feed(self, kg: Int) -> HopperEntry {
  fed = HopperEntry { ..self, fed_kg: @fed_kg + kg }
  if @level_kg is some(level) { HopperEntry { ..fed, level_kg: level + kg } } else { fed }
}

spec fn Ledger.place_of_hopper(self, column: Int) -> Int? {
  @hoppers.find_where(hopper => hopper.column == column)
}

spec fn Ledger.place_of_silence(self, column: Column) -> Int? {
  if @is_locked(:hopper(column)) { return none }
  @hoppers.find_where(
    hopper => hopper.column == column and @now > hopper.due_at and not hopper.has_alarm
  )
}

pub spec fn Ledger.is_locked(self, part: Part) -> Bool {
  any lock in @locks { lock.part == part }
}

// Whether the crane has had its `safe`, or has been stalled while it was locked and has recovered.
pub spec fn Ledger.is_halted(self, side: Side) -> Bool {
  any lock in @locks {
    lock.part == :crane(side) and (lock.is_announced or lock.has_recovered)
  }
}

spec fn Ledger.is_here(self, name: Str) -> Bool {
  @place_in_queue(name) is not none or @place_at_doors(name) is not none
}

spec fn Ledger.place_in_queue(self, name: Str) -> Int? {
  @waiting.find_where(truck => truck.name == name)
}

spec fn Ledger.place_at_doors(self, name: Str) -> Int? {
  @tipping.find_where(open => open.truck.name == name)
}

pub spec fn Ledger.open_order(self, id: Int) -> Order? {
  if @west.order is some(order) and order.id == id { return order }
  if @east.order is some(order) and order.id == id { return order }
  none
}

pub spec fn Ledger.crane(self, side: Side) -> CraneEntry {
  if side is :west { @west } else { @east }
}

spec fn Ledger.with_crane(self, side: Side, crane: CraneEntry) -> Ledger {
  if side is :west { Ledger { ..self, west: crane } } else { Ledger { ..self, east: crane } }
}

spec fn standing_at(column: Int, held_kg: Int) -> CraneEntry {
  CraneEntry { column, order: none, is_stalled: false, held_kg }
}

// Until it answers, a crane may be anywhere in its order's stretch.
spec fn CraneEntry.west_end(self) -> Int {
  if @order is some(order) { order.stretch.from } else { @column }
}

spec fn CraneEntry.east_end(self) -> Int {
  if @order is some(order) { order.stretch.to } else { @column }
}

spec fn CraneEntry.may_be_at(self, column: Int) -> Bool { @west_end() <= column <= @east_end() }

spec fn CraneEntry.is_feeding(self, column: Int) -> Bool {
  @order is some(order) and order.move is :feed(hopper) and hopper == column
}

spec fn CraneEntry.is_sent_to_pile(self, column: Int, row: Int) -> Bool {
  @order is some(order)
    and order.move is :grab(cell, _, _) | :drop(cell)
    and cell.column == column
    and cell.row == row
}

spec fn goal(move: Move) -> Int {
  match move {
    :grab(cell, _, _) | :drop(cell) => cell.column
    :feed(hopper) => hopper
    :park(column) => column
  }
}

// Whether the event has changed just the piles that it should have.
pub spec fn Ledger.is_booked_to_its_pile(self, event: Event, before: Pit, after: Pit) -> Bool {
  if event is :tipped(it) and @place_at_doors(it.truck) is some(at) {
    gains(before, after, Cell { column: @tipping[at].door, row: 1 }, @tipping[at].truck.kg)
  } else if event is :grabbed(it)
      and @open_order(it.order) is some(Order { move: :grab(cell, _, _), .. }) {
    gives(before, after, cell, min(it.kg, @in_pit_kg))
  } else if event is :done(it)
      and @open_order(it.order) is some(Order { crane, move: :drop(cell), .. }) {
    gains(before, after, cell, @crane(crane).held_kg)
  } else if event is :surveyed(it) {
    after.cells == before.cells and every at, cell in before.cells {
      if cell.column == it.column and cell.row == it.row {
        after.piles[at].kg == it.kg
      } else {
        after.piles[at].kg == before.piles[at].kg
      }
    }
  } else {
    after.cells == before.cells and after.piles == before.piles
  }
}

// The worker's own books, in the ledger's terms.
pub spec fn books(bunker: Bunker) -> Ledger {
  Ledger {
    now: bunker.now,
    west: crane_entry(bunker.rail.west, bunker.pit.west_grab.kg),
    east: crane_entry(bunker.rail.east, bunker.pit.east_grab.kg),
    east_bay: bunker.rail.east_bay,
    waiting: bunker.gate.queue.map(truck => truck_entry(truck)),
    tipping: bunker.rail.tipping.map(tip => DoorEntry {
      truck: truck_entry(tip.truck),
      door: tip.door,
    }),
    hoppers: bunker.hoppers.map(hopper => hopper_entry(hopper, bunker.plant)),
    locks: bunker.locks,
    requests: bunker.requests,
    received_kg: bunker.pit.received_kg,
    corrected_kg: bunker.pit.corrected_kg,
    fed_kg: bunker.pit.fed_kg,
    in_pit_kg: bunker.pit.piles.sum(pile => pile.kg),
  }
}

spec fn crane_entry(crane: Crane, held_kg: Int) -> CraneEntry {
  CraneEntry {
    column: crane.column,
    order: crane.order,
    is_stalled: crane.condition is :stalled,
    held_kg,
  }
}

spec fn truck_entry(truck: Truck) -> TruckEntry {
  TruckEntry { name: truck.name, kg: truck.load.kg }
}

spec fn hopper_entry(hopper: Hopper, plant: Plant) -> HopperEntry {
  HopperEntry {
    column: hopper.plan.column,
    min_kg: hopper.plan.min_kg,
    level_kg: hopper.level_kg,
    fed_kg: hopper.quality.kg,
    due_at: hopper.read_at + plant.level_timeout_s,
    has_alarm: hopper.is_silence_reported,
  }
}
