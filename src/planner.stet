// Decides what comes next. It only reads the bunker.
import ./bunker { Bunker }
import ./duties {
  could_deliver, could_feed, could_feed_soon, diverts_a_load, feeds_a_low_hopper, grants_a_request,
  has_door_for_first_truck, is_bound_for, is_neglected, is_unserved_and_low, keeps_a_hopper_waiting,
  neglects_a_hopper, neglects_a_request, neglects_a_truck, serves, strands_a_truck,
}
import ./hoppers { Hopper }
import ./jobs { Job }
import ./orders { Side, Stretch }
import ./plant { Cell, Column }

// `open` gives a door to the truck at the head of the queue.
pub type Step = send(Job) | open(door: Column)

// Whether the rail has room for the job, and no lock forbids it.
spec fn may_be_sent(bunker: Bunker, job: Job) -> Bool {
  bunker.rail.can_send(job.crane, job.move, job.stretch)
    and not bunker.is_halted(job.crane)
    and not (job.move is :grab(_, _, _) and bunker.is_locked(:crane(job.crane)))
    and not (job.move is :feed(at) | :grab(_, _, :feed(at)) and bunker.is_locked(:hopper(at)))
}

spec fn can_a_crane_retreat(bunker: Bunker) -> Bool {
  bunker.rail.can_retreat(:west) and not bunker.is_halted(:west)
    or bunker.rail.can_retreat(:east) and not bunker.is_halted(:east)
}

// The most urgent thing that can start now.
pub fn next_step(bunker: Bunker) -> Step? {
  claim if result is some(:send(job)) { may_be_sent(bunker, job) }
  claim if result is some(:open(door)) { not bunker.is_locked(:door(door)) }
  claim if result is some(:send(job)) and job.move.is_mixing() {
    every hopper in bunker.hoppers {
      if bunker.is_in_service(hopper) {
        not hopper.may_be_low() and not bunker.is_reading_overdue(hopper)
      }
    }
  }

  // A low hopper comes before all other work.
  claim if neglects_a_hopper(bunker) {
    result is some(:send(job)) and feeds_a_low_hopper(bunker, job.move)
  }

  // While it waits for a crane's way to clear, no door opens and no other grab begins.
  claim if keeps_a_hopper_waiting(bunker) and result is some(step) {
    step is :send(job) and if job.move is :grab(_, _, _) { feeds_a_low_hopper(bunker, job.move) }
  }

  claim if result is some(:send(job)) { not diverts_a_load(bunker, job.crane, job.move) }
  claim if neglects_a_truck(bunker) or strands_a_truck(bunker) { result is not none }

  // Only a held load or a door comes before a request.
  claim if neglects_a_request(bunker) {
    result is some(:open(_))
      or result is some(:send(job))
        and (job.move is :drop(_) | :feed(_)
          or grants_a_request(bunker, job.crane, job.move, job.stretch))
  }

  if (feed_low_hopper(bunker) else unload(bunker)) is some(job) { return :send(job) }

  // Starting nothing new lets the doors and the other crane clear the way.
  if is_low_hopper_cut_off(bunker) { return :send(try park(bunker, avoiding: [])) }
  if best_door(bunker) is some(door) { return :open(door) }
  if mix_on_request(bunker) is some(job) { return :send(job) }
  if (top_up(bunker) else clear(bunker) else mix(bunker)) is some(job) { return :send(job) }
  :send(try park(bunker, avoiding: doors_with_room(bunker)))
}

fn idle_cranes(bunker: Bunker) -> List<Side> {
  Side.all.filter(side => bunker.rail.crane(side).is_idle() and not bunker.is_halted(side))
}

fn loaded_cranes(bunker: Bunker) -> List<Side> {
  idle_cranes(bunker).filter(side => bunker.pit.held(side).kg > 0)
}

// The cranes that can be given a grab.
fn empty_cranes(bunker: Bunker) -> List<Side> {
  idle_cranes(bunker)
    .filter(side => bunker.pit.held(side).kg == 0 and not bunker.is_locked(:crane(side)))
}

fn cheapest(bunker: Bunker, cranes: [Side], find: fn(Side, Stretch) -> Job?) -> Job? {
  cranes.filter_map(crane => find(crane, bunker.rail.reach(crane))).min_by(job => job.cost)
}

// The unlocked hoppers that no working crane is on its way to feed, emptiest first.
fn unserved_hoppers(bunker: Bunker) -> List<Hopper> {
  claim every hopper in result { bunker.hoppers.has(hopper) and bunker.is_in_service(hopper) }
  claim every hopper in bunker.hoppers {
    if bunker.is_in_service(hopper)
        and not serves(bunker.rail.west, hopper)
        and not serves(bunker.rail.east, hopper) {
      result.has(hopper)
    }
  }

  served = Side.all.filter_map(side => hopper_served_by(bunker, side))
  bunker.hoppers
    .filter(hopper => bunker.is_in_service(hopper) and not served.has(hopper.plan.column))
    .sorted_by(hopper => (hopper.level_kg else hopper.plan.max_kg) - hopper.plan.min_kg)
}

fn hopper_served_by(bunker: Bunker, side: Side) -> Column? {
  crane = bunker.rail.crane(side)
  if crane.condition is not :working { return none }
  match (try crane.order).move {
    :feed(hopper) | :grab(_, _, :feed(hopper)) => hopper
    :grab(_, _, :clear | :mix) | :drop(_) | :park(_) => none
  }
}

// Has a crane that holds a load take it to the hopper.
fn feed(bunker: Bunker, hopper: Hopper) -> Job? {
  claim if result is some(job) { is_bound_for(job.move, hopper) }
  claim every crane in loaded_cranes(bunker) {
    if could_feed(bunker, crane, hopper) { result is not none }
  }

  cheapest(bunker, loaded_cranes(bunker), (crane, reach) => jobs.feed(bunker, crane, reach, hopper))
}

// Has an empty crane grab a load for the hopper.
fn fetch(bunker: Bunker, hopper: Hopper) -> Job? {
  claim if result is some(job) { is_bound_for(job.move, hopper) }
  claim every crane in empty_cranes(bunker) {
    if is_unserved_and_low(bunker, hopper) and could_feed(bunker, crane, hopper) {
      result is not none
    }
  }

  cheapest(bunker, empty_cranes(bunker), (crane, reach) => jobs.fetch(bunker, crane, reach, hopper))
}

// A load that's already in a grab gets there soonest, whatever it was meant for.
fn feed_low_hopper(bunker: Bunker) -> Job? {
  claim if result is some(job) { may_be_sent(bunker, job) and not job.move.is_mixing() }
  claim if result is some(job) { feeds_a_low_hopper(bunker, job.move) }
  claim if neglects_a_hopper(bunker) { result is not none }

  unserved = unserved_hoppers(bunker)
  for at, hopper in unserved {
    invariant every passed in unserved[..at] { not is_neglected(bunker, passed) }

    if not hopper.is_low() { continue }
    prove every side in Side.all {
      if could_feed(bunker, side, hopper) {
        loaded_cranes(bunker).has(side) or empty_cranes(bunker).has(side)
      }
    }

    job = feed(bunker, hopper) else fetch(bunker, hopper)
    if job is not none { return job }
  }

  none
}

// Whether a crane with no other work could feed a low hopper, but for a tipping truck, the other
// crane or its own order to park.
fn is_low_hopper_cut_off(bunker: Bunker) -> Bool {
  claim if result and strands_a_truck(bunker) {
    neglects_a_hopper(bunker) or can_a_crane_retreat(bunker)
  }

  claim if keeps_a_hopper_waiting(bunker) { result }

  cranes = idle_cranes(bunker) + Side.all.filter(side => bunker.rail.crane(side).is_parking())
  unserved_hoppers(bunker)
    .any(hopper => hopper.is_low() and cranes.any(crane => could_feed_later(bunker, crane, hopper)))
}

// Whether the crane could feed the hopper, once all that will move has got out of its way.
fn could_feed_later(bunker: Bunker, crane: Side, hopper: Hopper) -> Bool {
  claim if result
      and bunker.rail.crane(crane).is_idle()
      and not bunker.is_halted(crane)
      and bunker.rail.is_at_a_standstill()
      and not can_a_crane_retreat(bunker) {
    could_feed(bunker, crane, hopper)
  }

  claim if is_unserved_and_low(bunker, hopper) and could_feed_soon(bunker, crane, hopper) { result }

  reach = bunker.rail.eventual_reach(crane, bunker.is_halted(crane.other()))
  if bunker.pit.held(crane).kg > 0 { return jobs.feed(bunker, crane, reach, hopper) is not none }
  not bunker.is_locked(:crane(crane)) and jobs.fetch(bunker, crane, reach, hopper) is not none
}

// Has a crane put down the load that it holds.
fn unload(bunker: Bunker) -> Job? {
  claim if result is some(job) { may_be_sent(bunker, job) and job.move is :drop(_) | :feed(_) }
  claim if result is some(job) { not diverts_a_load(bunker, job.crane, job.move) }
  claim every hopper in bunker.hoppers {
    if could_deliver(bunker, :west, hopper) or could_deliver(bunker, :east, hopper) {
      result is not none
    }
  }

  loaded_cranes(bunker).filter_map(crane => place_load(bunker, crane)).min_by(job => job.cost)
}

// A load goes to the hopper that it was grabbed for if it can, and otherwise elsewhere.
fn place_load(bunker: Bunker, crane: Side) -> Job? {
  if deliver(bunker, crane) is some(delivery) { return delivery }
  job = try put_elsewhere(bunker, crane)
  if cuts_off_a_delivery(bunker, job) { none } else { job }
}

// Whether the job would get between the other crane and the hopper that its load was grabbed for.
// If so, that crane goes first.
fn cuts_off_a_delivery(bunker: Bunker, job: Job) -> Bool {
  deliver(bunker, job.crane.other()) is some(delivery) and delivery.stretch.has(job.move.column())
}

fn hoppers_with_room(bunker: Bunker, crane: Side) -> List<Hopper> {
  claim every hopper in result { bunker.is_in_service(hopper) }

  unserved_hoppers(bunker).filter(hopper => hopper.can_take(bunker.pit.held(crane).kg))
}

// Takes the crane's load to the hopper that it was grabbed for, if it can go there now.
fn deliver(bunker: Bunker, crane: Side) -> Job? {
  claim if result is some(job) {
    may_be_sent(bunker, job) and job.move is :feed(_) and job.crane == crane
  }

  claim every hopper in bunker.hoppers {
    if could_deliver(bunker, crane, hopper) {
      result is some(job) and job.move == :feed(hopper.plan.column)
    }
  }

  if not loaded_cranes(bunker).has(crane) { return none }
  column = try bunker.intended_hopper(crane)
  hopper = try hoppers_with_room(bunker, crane).first_where(it => it.plan.column == column)
  jobs.feed(bunker, crane, bunker.rail.reach(crane), hopper)
}

// A load that was grabbed for a hopper goes to another that wants it. Failing that, a load goes to
// storage, or if that has no room, to any hopper that has.
fn put_elsewhere(bunker: Bunker, crane: Side) -> Job? {
  claim if result is some(job) and loaded_cranes(bunker).has(crane) {
    may_be_sent(bunker, job) and job.move is :drop(_) | :feed(_) and job.crane == crane
  }

  with_room = hoppers_with_room(bunker, crane)
  is_on_target = bunker.plant.is_on_target(bunker.pit.held(crane).heat)
  if bunker.intended_hopper(crane) is not none {
    willing = with_room.filter(hopper => is_on_target or not hopper.can_wait())
    if feed_one_of(bunker, crane, willing) is some(job) { return job }
  }

  jobs.store(bunker, crane, bunker.rail.reach(crane)) else feed_one_of(bunker, crane, with_room)
}

fn feed_one_of(bunker: Bunker, crane: Side, hoppers: [Hopper]) -> Job? {
  claim if result is some(job)
      and loaded_cranes(bunker).has(crane)
      and every hopper in hoppers { bunker.is_in_service(hopper) } {
    may_be_sent(bunker, job) and job.move is :feed(_) and job.crane == crane
  }

  reach = bunker.rail.reach(crane)
  hoppers.filter_map(hopper => jobs.feed(bunker, crane, reach, hopper)).min_by(job => job.cost)
}

// Of the free doors where the first truck's load fits, the one with least waste beneath it.
fn best_door(bunker: Bunker) -> Column? {
  claim if result is some(door) { bunker.plant.doors.has(door) and bunker.rail.can_open(door) }
  claim if result is some(door) { not bunker.is_locked(:door(door)) }
  claim if has_door_for_first_truck(bunker) { result is not none }

  doors_with_room(bunker)
    .filter(door => bunker.rail.can_open(door))
    .min_by(door => trench_kg(bunker, door))
}

// The unlocked doors, free or not, where the first truck's load fits.
fn doors_with_room(bunker: Bunker) -> List<Column> {
  truck = bunker.gate.queue.first() else return []
  bunker.plant.doors.filter(door => {
    trench_kg(bunker, door) + truck.load.kg <= bunker.plant.pile_kg
      and not bunker.is_locked(:door(door))
  })
}

fn trench_kg(bunker: Bunker, door: Column) -> Int {
  bunker.pit.pile(Cell { column: door, row: 1 }).kg
}

// The oldest request that a crane can get to. It's still mixing, so a low hopper comes first.
fn mix_on_request(bunker: Bunker) -> Job? {
  claim if result is some(job) { may_be_sent(bunker, job) }
  claim (result is not none) == neglects_a_request(bunker)
  claim if result is some(job) { grants_a_request(bunker, job.crane, job.move, job.stretch) }

  cranes = empty_cranes(bunker)
  reaches = cranes.map(crane => bunker.rail.reach(crane))
  cell = try bunker.requests.first_where(it => reaches.any(reach => reach.has(it.column)))
  if is_a_hopper_low_or_unknown(bunker) { return none }
  cheapest(bunker, cranes, (crane, reach) => jobs.mix_on_request(bunker, crane, reach, cell))
}

fn top_up(bunker: Bunker) -> Job? {
  claim if result is some(job) { may_be_sent(bunker, job) and not job.move.is_mixing() }

  for hopper in unserved_hoppers(bunker) {
    if not hopper.has_room(bunker.plant.grab_kg) { continue }
    if bunker.vain_grabs.rules_out_topping_up(hopper) { continue }
    if fetch(bunker, hopper) is some(job) { return job }
  }

  none
}

fn clear(bunker: Bunker) -> Job? {
  claim if result is some(job) { may_be_sent(bunker, job) and not job.move.is_mixing() }

  cheapest(bunker, empty_cranes(bunker), (crane, reach) => jobs.clear(bunker, crane, reach))
}

// Whether an unlocked hopper is below its minimum, hasn't been read or has an overdue reading.
fn is_a_hopper_low_or_unknown(bunker: Bunker) -> Bool {
  bunker.hoppers.any(hopper => {
    hopper.may_be_low() and bunker.is_in_service(hopper) or bunker.is_reading_overdue(hopper)
  })
}

// Whether a crane that's mixing could stay beneath a door that a waiting truck needs.
fn could_mixing_delay_a_truck(bunker: Bunker) -> Bool {
  not bunker.gate.queue.is_empty() and bunker.plant.doors.any(door => {
    not bunker.is_locked(:door(door))
      and not (bunker.is_halted(:west) and door <= bunker.rail.west.column)
      and not (bunker.is_halted(:east) and door >= bunker.rail.east.column)
  })
}

fn mix(bunker: Bunker) -> Job? {
  claim if result is some(job) { may_be_sent(bunker, job) }

  if is_a_hopper_low_or_unknown(bunker) or could_mixing_delay_a_truck(bunker) { return none }
  cheapest(bunker, empty_cranes(bunker), (crane, reach) => jobs.mix(bunker, crane, reach))
}

fn park(bunker: Bunker, avoiding: [Column]) -> Job? {
  claim if result is some(job) { may_be_sent(bunker, job) and job.move is :park(_) }
  claim if avoiding.is_empty() and can_a_crane_retreat(bunker) { result is not none }

  cheapest(bunker, idle_cranes(bunker), (crane, reach) => jobs.park(bunker, crane, reach, avoiding))
}
