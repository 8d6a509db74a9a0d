// The rules, as someone would check them who knew only the plant file and all that was said. The
// controller proves that it keeps them, and that its books always match this ledger.
//
// None of this is built. It's meant to be read against SPEC.md, so it calls none of the code that
// it judges.
import ./bunker { Bunker }
import ./controller { Command }
import ./events { Event }
import ./orders { Move, Order, Side }
import ./plant { Plant }
import ./rail { Crane }

// An entry in a transcript. An event that was refused isn't in it.
pub type Remark = heard(Event) | sent(Command)

// `column` is where the crane last said that it stood, and `order` is one that it hasn't answered.
pub spec data CraneEntry { column: Int, order: Order?, is_stalled: Bool }

pub spec data Ledger { west: CraneEntry, east: CraneEntry }

// What the transcript adds up to.
pub spec fn replay(plant: Plant, transcript: [Remark]) -> Ledger {
  last = transcript.last() else return at_start(plant)
  before = replay(plant, transcript[..transcript.size - 1])
  match last {
    :heard(event) => before.after_event(event)
    :sent(command) => before.after_command(command)
  }
}

// Whether each command was allowed by all that had been said before it.
pub spec fn keeps_rules(plant: Plant, transcript: [Remark]) -> Bool {
  last = transcript.last() else return true
  before = transcript[..transcript.size - 1]
  keeps_rules(plant, before) and if last is :sent(command) { replay(plant, before).allows(command) }
}

pub spec fn at_start(plant: Plant) -> Ledger {
  Ledger { west: standing_at(0), east: standing_at(plant.columns + 1) }
}

pub spec fn Ledger.allows(self, command: Command) -> Bool {
  match command {
    :crane(order) => {
      crane = @crane(order.crane)
      crane.order is none
        and not crane.is_stalled
        and order.stretch.from <= crane.column <= order.stretch.to
        and order.stretch.from <= goal(order.move) <= order.stretch.to
        and match order.crane {
          :west => order.stretch.to < @east.west_end()
          :east => @west.east_end() < order.stretch.from
        }
    }
    :tip(_) | :crane_alarm(_) | :door_alarm(_) => true
  }
}

// An alarm frees nothing.
pub spec fn Ledger.after_command(self, command: Command) -> Ledger {
  match command {
    :crane(order) => @with_crane(order.crane, CraneEntry { ..@crane(order.crane), order })
    :tip(_) | :crane_alarm(_) | :door_alarm(_) => self
  }
}

pub spec fn Ledger.after_event(self, event: Event) -> Ledger {
  match event {
    :grabbed(it) => @after_finishing(it.order)
    :done(it) => @after_finishing(it.order)
    :stalled(it) => {
      order = @open_order(it.order) else return self
      @with_crane(order.crane, CraneEntry { column: it.column, order: none, is_stalled: true })
    }
    :recovered(it) => @with_crane(it.crane, CraneEntry { ..@crane(it.crane), is_stalled: false })
    :arrived(_) | :tipped(_) | :left(_) | :level(_) => self
  }
}

spec fn Ledger.after_finishing(self, id: Int) -> Ledger {
  order = @open_order(id) else return self
  @with_crane(order.crane, standing_at(goal(order.move)))
}

spec fn Ledger.open_order(self, id: Int) -> Order? {
  if @west.order is some(order) and order.id == id { return order }
  if @east.order is some(order) and order.id == id { return order }
  none
}

pub spec fn Ledger.crane(self, side: Side) -> CraneEntry {
  if side is :west { @west } else { @east }
}

spec fn Ledger.with_crane(self, side: Side, crane: CraneEntry) -> Ledger {
  if side is :west { Ledger { ..self, west: crane } } else { Ledger { ..self, east: crane } }
}

spec fn standing_at(column: Int) -> CraneEntry {
  CraneEntry { column, order: none, is_stalled: false }
}

// Until it answers, a crane may be anywhere in its order's stretch.
spec fn CraneEntry.west_end(self) -> Int {
  if @order is some(order) { order.stretch.from } else { @column }
}

spec fn CraneEntry.east_end(self) -> Int {
  if @order is some(order) { order.stretch.to } else { @column }
}

spec fn goal(move: Move) -> Int {
  match move {
    :grab(cell, _, _) | :drop(cell) => cell.column
    :feed(hopper) => hopper
    :park(column) => column
  }
}

// The worker's own books, in the ledger's terms.
pub spec fn books(bunker: Bunker) -> Ledger {
  Ledger { west: crane_entry(bunker.rail.west), east: crane_entry(bunker.rail.east) }
}

spec fn crane_entry(crane: Crane) -> CraneEntry {
  CraneEntry { column: crane.column, order: crane.order, is_stalled: crane.condition is :stalled }
}
