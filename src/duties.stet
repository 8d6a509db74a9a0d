// Work that the worker mustn't leave undone. A worker that never gave an order would keep every
// rule in the ledger, but not these. Only proofs use them.
import ./bunker { Bunker }
import ./hoppers { Hopper }
import ./ledger { booked_kg, books }
import ./locks { Part }
import ./orders { Move, Side, Stretch }
import ./plant { Cell }
import ./rail { Crane, Rail }

// Whether a crane stands idle that could start to feed a low hopper, which no other is seeing to.
pub spec fn neglects_a_hopper(bunker: Bunker) -> Bool {
  any hopper in bunker.hoppers { is_neglected(bunker, hopper) }
}

pub spec fn is_neglected(bunker: Bunker, hopper: Hopper) -> Bool {
  is_unserved_and_low(bunker, hopper)
    and (could_feed(bunker, :west, hopper) or could_feed(bunker, :east, hopper))
}

pub spec fn feeds_a_low_hopper(bunker: Bunker, move: Move) -> Bool {
  any hopper in bunker.hoppers { is_low(bunker, hopper) and is_bound_for(move, hopper) }
}

pub spec fn is_low(bunker: Bunker, hopper: Hopper) -> Bool {
  hopper.level_kg is some(kg)
    and kg < hopper.plan.min_kg
    and not is_locked(bunker, :hopper(hopper.plan.column))
}

// The minimum is under the maximum in any plant file that's accepted.
pub spec fn is_unserved_and_low(bunker: Bunker, hopper: Hopper) -> Bool {
  is_low(bunker, hopper)
    and hopper.plan.min_kg <= hopper.plan.max_kg
    and not serves(bunker.rail.west, hopper)
    and not serves(bunker.rail.east, hopper)
}

// A crane that's overdue or stalled isn't counted on.
pub spec fn serves(crane: Crane, hopper: Hopper) -> Bool {
  crane.condition is :working and crane.order is some(order) and is_bound_for(order.move, hopper)
}

pub spec fn is_bound_for(move: Move, hopper: Hopper) -> Bool {
  move is :feed(column) | :grab(_, _, :feed(column)) and column == hopper.plan.column
}

// The crane is free, can get to the hopper, and holds a load or may grab one that it can get to.
pub spec fn could_feed(bunker: Bunker, side: Side, hopper: Hopper) -> Bool {
  crane = bunker.rail.crane(side)
  crane.order is none
    and crane.condition is :working
    and not books(bunker).is_halted(side)
    and bunker.rail.is_way_clear(side, hopper.plan.column)
    and (bunker.pit.held(side).kg > 0
      or not is_locked(bunker, :crane(side)) and any at, cell in bunker.pit.cells {
        bunker.pit.piles[at].kg > 0
          and not bunker.rests.until.has(cell)
          and bunker.rail.is_way_clear(side, cell.column)
      })
}

// Whether a low hopper waits for a crane that has no other work, and whose way will clear.
pub spec fn keeps_a_hopper_waiting(bunker: Bunker) -> Bool {
  any hopper in bunker.hoppers {
    is_unserved_and_low(bunker, hopper)
      and (could_feed_soon(bunker, :west, hopper) or could_feed_soon(bunker, :east, hopper))
  }
}

pub spec fn could_feed_soon(bunker: Bunker, side: Side, hopper: Hopper) -> Bool {
  crane = bunker.rail.crane(side)
  is_other_halted = books(bunker).is_halted(side.other())
  (if crane.order is some(order) { order.move is :park(_) })
    and crane.condition is :working
    and not books(bunker).is_halted(side)
    and bunker.rail.will_way_clear(side, hopper.plan.column, is_other_halted)
    and (bunker.pit.held(side).kg > 0
      or not is_locked(bunker, :crane(side)) and any at, cell in bunker.pit.cells {
        bunker.pit.piles[at].kg > 0
          and not bunker.rests.until.has(cell)
          and bunker.rail.will_way_clear(side, cell.column, is_other_halted)
      })
}

// The crane is free, and could take its load to this hopper, which it was grabbed for.
pub spec fn could_deliver(bunker: Bunker, side: Side, hopper: Hopper) -> Bool {
  load_kg = bunker.pit.held(side).kg
  load_kg > 0
    and bunker.origins.get(side) is some(origin)
    and origin.purpose == :feed(hopper.plan.column)
    and could_feed(bunker, side, hopper)
    and not is_locked(bunker, :hopper(hopper.plan.column))
    and not serves(bunker.rail.crane(side.other()), hopper)
    and hopper.level_kg is some(kg)
    and kg + load_kg <= hopper.plan.max_kg
}

// Whether the move keeps the crane's load from its own hopper, with no low hopper to excuse that.
pub spec fn diverts_a_load(bunker: Bunker, side: Side, move: Move) -> Bool {
  not feeds_a_low_hopper(bunker, move) and any hopper in bunker.hoppers {
    could_deliver(bunker, side, hopper) and move != :feed(hopper.plan.column)
  }
}

// Whether the first truck in the queue could have a door, with no hopper low to excuse its wait.
pub spec fn neglects_a_truck(bunker: Bunker) -> Bool {
  not bunker.hoppers.any(hopper => is_low(bunker, hopper)) and has_door_for_first_truck(bunker)
}

// Whether the first truck could have a door, and there's nothing under way to wait for.
pub spec fn strands_a_truck(bunker: Bunker) -> Bool {
  has_door_for_first_truck(bunker)
    and bunker.rail.is_at_a_standstill()
    and every hopper in bunker.hoppers { hopper.plan.min_kg <= hopper.plan.max_kg }
}

pub spec fn has_door_for_first_truck(bunker: Bunker) -> Bool {
  bunker.gate.queue.first() is some(truck) and any door in bunker.plant.doors {
    not is_locked(bunker, :door(door))
      and is_door_free(bunker.rail, door)
      and any at, cell in bunker.pit.cells {
        cell.column == door
          and cell.row == 1
          and bunker.pit.piles[at].kg + truck.load.kg <= bunker.plant.pile_kg
      }
  }
}

spec fn is_door_free(rail: Rail, door: Int) -> Bool {
  not rail.west.stretch().has(door)
    and not rail.east.stretch().has(door)
    and every tip in rail.tipping { tip.door != door }
}

// Whether a crane could be sent to a pile that's asked for, with no hopper to excuse the wait.
pub spec fn neglects_a_request(bunker: Bunker) -> Bool {
  hoppers_allow_mixing(bunker) and any cell in bunker.requests { is_within_reach(bunker, cell) }
}

pub spec fn hoppers_allow_mixing(bunker: Bunker) -> Bool {
  every hopper in bunker.hoppers {
    is_locked(bunker, :hopper(hopper.plan.column))
      or hopper.level_kg is some(kg)
        and kg >= hopper.plan.min_kg
        and bunker.now - hopper.read_at <= bunker.plant.level_timeout_s
  }
}

pub spec fn is_within_reach(bunker: Bunker, cell: Cell) -> Bool {
  could_grab(bunker, :west, cell) or could_grab(bunker, :east, cell)
}

// The crane is free to take a grab, and can get to the pile.
pub spec fn could_grab(bunker: Bunker, side: Side, cell: Cell) -> Bool {
  crane = bunker.rail.crane(side)
  crane.order is none
    and crane.condition is :working
    and bunker.pit.held(side).kg == 0
    and not is_locked(bunker, :crane(side))
    and bunker.rail.is_way_clear(side, cell.column)
}

// Whether this is just the grab that's owed to the oldest request within reach.
pub spec fn grants_a_request(bunker: Bunker, side: Side, move: Move, stretch: Stretch) -> Bool {
  start = bunker.rail.crane(side).column
  move is :grab(cell, kg, :mix)
    and bunker.requests.find_where(asked => is_within_reach(bunker, asked)) is some(oldest)
    and bunker.requests[oldest] == cell
    and side == nearer_crane(bunker, cell)
    and kg == min(booked_kg(bunker.pit, cell.column, cell.row), bunker.plant.grab_kg)
    and stretch.from == min(start, cell.column)
    and stretch.to == max(start, cell.column)
}

// Of those that could grab from the pile. If both could, it lies between them.
pub spec fn nearer_crane(bunker: Bunker, cell: Cell) -> Side {
  if not could_grab(bunker, :west, cell) { return :east }
  if not could_grab(bunker, :east, cell) { return :west }
  is_east_nearer = bunker.rail.east.column - cell.column < cell.column - bunker.rail.west.column
  if is_east_nearer { :east } else { :west }
}

// Whether an unlocked hopper's reading is overdue, and no alarm has been raised.
pub spec fn hides_a_silence(bunker: Bunker) -> Bool {
  any hopper in bunker.hoppers {
    bunker.now - hopper.read_at > bunker.plant.level_timeout_s
      and not hopper.is_silence_reported
      and not is_locked(bunker, :hopper(hopper.plan.column))
  }
}

// Whether people may go in somewhere, and haven't been told.
pub spec fn hides_a_safe(bunker: Bunker) -> Bool {
  any lock in bunker.locks { books(bunker).is_safe_due(lock) }
}

pub spec fn is_locked(bunker: Bunker, part: Part) -> Bool {
  any lock in bunker.locks { lock.part == part }
}
