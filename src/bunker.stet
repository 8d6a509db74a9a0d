// All that the worker knows about the bunker, and how each event changes it.
import ./changes { Change, Grab }
import ./events { Arrival, Departure, Event, Level, PileName, Refusal, Stall, Survey }
import ./hoppers { Hopper }
import ./ledger { Ledger, booked_kg, books }
import ./locks { Lock, Part }
import ./orders { Order, Side }
import ./pit { Pit }
import ./plant { Cell, Column, Plant }
import ./rail { Rail }
import ./rests { Rests }
import ./trucks { Gate, Truck }
import ./vain_grabs { VainGrabs }
import ./waste { Load }

pub data Counts {
  tipped_trucks: Int = 0,
  departed_trucks: Int = 0,
  clear_grabs: Int = 0,
  mix_grabs: Int = 0,
  feed_grabs: Int = 0,
  light_grabs: Int = 0,
  stalls: Int = 0,
}

pub data Bunker {
  plant: Plant,
  pit: Pit,
  rail: Rail,
  hoppers: List<Hopper>,
  gate: Gate = Gate {},
  // Seconds since the start.
  now: Int = 0,
  // For each crane that holds a load, the grab that it came from.
  origins: Map<Side, Grab> = Map(),
  rests: Rests = Rests {},
  vain_grabs: VainGrabs,
  // In the order of locking.
  locks: List<Lock> = [],
  // The piles that the operator wants mixed, oldest first.
  requests: List<Cell> = [],
  counts: Counts = Counts {},
}

pub fn Bunker.new(plant: Plant) -> Bunker {
  hoppers = plant.hoppers.map(plan => Hopper { plan })
  locks = plant.locked.map(name => Lock { part: name.checked_part() })
  Bunker {
    plant,
    pit: Pit.new(plant),
    rail: Rail.new(plant.columns),
    hoppers,
    vain_grabs: VainGrabs.new(plant.columns),
    locks,
  }
}

pub fn Bunker.advance(edit self, now: Int) {
  require now >= @now
  claim books(self) == Ledger { ..books(old self), now } and @plant == old @plant
  claim @now == now and every _, until in @rests.until { until > now }

  for at in 0..@hoppers.size {
    if @is_in_service(@hoppers[at]) { @hoppers[at].pass_time(now - @now) }
  }

  @now = now
  @rests.advance(now)
}

pub fn Bunker.apply(edit self, event: Event) {
  claim succeeds == books(old self).accepts(event, old @pit, old @plant)
  claim (fails Refusal.off_course) == books(old self).is_off_course(event)
  claim if fails { identical(self, old self) }
  claim if succeeds {
    books(self)
      == books(old self).after_event(event, old @pit, old @plant).without_empty_requests(@pit)
  }

  claim if succeeds { books(old self).is_booked_to_its_pile(event, old @pit, @pit) }
  claim @plant == old @plant

  if @book(event) is some(change) { @learn_from(change) }
  @end_empty_requests()
}

// Books an order that's being sent.
pub fn Bunker.book_order(edit self, order: Order) {
  proved require @rail.can_send(order.crane, order.move, order.stretch)

  @rail.send(order)
  match order.move {
    :grab(cell, _, :mix) => @requests.retain(asked => asked != cell)
    :drop(_) | :feed(_) => @learn_from(:sent_on(@origin(order.crane)))
    :grab(_, _, :clear | :feed(_)) | :park(_) => {}
  }
}

// Returns what the event has changed, if that matters to the rules that learn.
fn Bunker.book(edit self, event: Event) -> Change? {
  match event {
    :arrived(arrival) => @admit(arrival)
    :tipped(it) => return @book_tipping(it.truck)
    :left(it) => @book_departure(it)
    :grabbed(it) => return @book_grab(@order(it.order), it.kg)
    :done(it) => return @book_done(@order(it.order))
    :stalled(stall) => @book_stall(stall)
    :recovered(it) => @book_recovery(it.crane)
    :level(reading) => return @book_reading(reading)
    :surveyed(survey) => return @book_survey(survey)
    :lock(name) => @lock(@plant.part_named(name))
    :unlock(name) => return @unlock(@plant.part_named(name))
    :mix(name) => @book_request(name)
  }

  none
}

fn Bunker.learn_from(edit self, change: Change) {
  @rests.note(change, @now, @plant.order_timeout_s)
  @vain_grabs.note(change, @pit, @hoppers)
}

// This looks at every request, since a heavy grab can empty piles that it wasn't sent to.
fn Bunker.end_empty_requests(edit self) {
  claim books(self) == books(old self).without_empty_requests(@pit)

  var waiting = List<Cell>()
  for at, cell in @requests {
    invariant waiting == @requests[..at].filter(it => booked_kg(@pit, it.column, it.row) > 0)

    if @pit.pile(cell).kg > 0 { waiting.push(cell) }
  }

  @requests = waiting
}

pub fn Bunker.is_locked(self, part: Part) -> Bool { @locks.any(lock => lock.part == part) }

// Whether the crane has become safe, and so stays where it is until it's unlocked.
pub fn Bunker.is_halted(self, side: Side) -> Bool {
  @locks.any(lock => lock.part == :crane(side) and (lock.is_announced or lock.has_recovered))
}

// The position of the first lock that needs its `safe`.
pub fn Bunker.unannounced_lock(self) -> Int? {
  @locks.find_where(lock => not lock.is_announced and @may_people_go_in(lock))
}

fn Bunker.may_people_go_in(self, lock: Lock) -> Bool {
  match lock.part {
    :hopper(column) => not Side.all.any(side => {
      @rail.crane(side).order is some(order) and order.move is :feed(fed) and fed == column
    })
    :door(column) => not @rail.tipping.any(tip => tip.door == column)
    :crane(side) => {
      crane = @rail.crane(side)
      is_put_away = crane.column == @rail.bay(side) and @pit.held(side).kg == 0
      crane.order is none and (is_put_away or crane.condition is :stalled or lock.has_recovered)
    }
  }
}

// Nothing goes by a locked hopper's readings, and its unlock forgets them.
pub fn Bunker.is_in_service(self, hopper: Hopper) -> Bool {
  not @is_locked(:hopper(hopper.plan.column))
}

pub fn Bunker.is_reading_overdue(self, hopper: Hopper) -> Bool {
  @now - hopper.read_at > @plant.level_timeout_s and @is_in_service(hopper)
}

// The position of the first hopper that needs an alarm.
pub fn Bunker.unreported_silence(self) -> Int? {
  @hoppers.find_where(hopper => @is_reading_overdue(hopper) and not hopper.is_silence_reported)
}

// The hopper that the crane's load was grabbed for.
pub fn Bunker.intended_hopper(self, side: Side) -> Column? {
  if @origins.get(side)?.purpose is some(:feed(column)) { column } else { none }
}

fn Bunker.origin(self, side: Side) -> Grab {
  @origins.get(side) else panic("only a load is put down")
}

fn Bunker.hopper_at(self, column: Int) -> Int? {
  @hoppers.find_where(hopper => hopper.plan.column == column)
}

fn Bunker.order(self, id: Int) -> Order {
  if @rail.west.order is some(order) and order.id == id { return order }
  if @rail.east.order is some(order) and order.id == id { return order }
  fail Refusal.unknown_order
}

fn Bunker.admit(edit self, arrival: Arrival) {
  Arrival { truck: name, kg, heat } = arrival
  if @gate.position(name) is not none or @rail.tipping.any(tip => tip.truck.name == name) {
    fail Refusal.duplicate_truck
  }

  // It could never get a door, and would hold up every truck behind it.
  if kg > @plant.pile_kg { fail Refusal.load_too_large }
  @gate.queue.push(Truck { name, load: Load { kg, heat }, arrived_at: @now })
}

fn Bunker.book_tipping(edit self, name: Str) -> Change {
  tip = @rail.close_door(name) else fail Refusal.not_at_door
  cell = Cell { column: tip.door, row: 1 }
  @pit.receive(cell, tip.truck.load)
  @counts.tipped_trucks += 1
  :tipped(cell)
}

// A refused truck may share its name with one that's tipping, so a name alone frees no door.
fn Bunker.book_departure(edit self, departure: Departure) {
  Departure { truck: name, door } = departure
  if @gate.position(name) is some(position) {
    if door is not none { fail Refusal.wrong_door }
    _ = @gate.release(position, @now)
  } else {
    tip = @rail.tipping.first_where(it => it.truck.name == name) else fail Refusal.unknown_truck
    if door is none { fail Refusal.door_needed }
    if door != tip.door { fail Refusal.wrong_door }
    _ = @rail.close_door(name)
  }

  @counts.departed_trucks += 1
}

fn Bunker.book_grab(edit self, order: Order, kg: Size) -> Change {
  :grab(cell, ordered_kg, purpose) = order.move else fail Refusal.wrong_answer
  surplus_kg = max(kg - @pit.left_kg(), 0)
  if surplus_kg > @plant.grab_kg { fail Refusal.more_than_pit }

  pile_kg = @pit.pile(cell).kg
  grab = Grab { cell, purpose, ordered_kg, kg, pile_kg, took_s: @now - order.sent_at }
  if kg > 0 { @origins[order.crane] = grab }
  @pit.grab(order.crane, cell, kg - surplus_kg)
  if surplus_kg > 0 {
    @pit.add_surplus(order.crane, surplus_kg, @plant.target_heat)
  }

  @rail.stop(order.crane, cell.column, :working)
  match purpose {
    :clear => @counts.clear_grabs += 1
    :mix => @counts.mix_grabs += 1
    :feed(_) => @counts.feed_grabs += 1
  }

  if grab.is_light() { @counts.light_grabs += 1 }
  :lifted(grab)
}

fn Bunker.book_done(edit self, order: Order) -> Change? {
  if order.move is :grab(_, _, _) { fail Refusal.wrong_answer }
  @rail.stop(order.crane, order.move.column(), :working)
  match order.move {
    :drop(cell) => {
      @pit.drop(order.crane, cell, @plant.grab_kg)
      grab = @origin(order.crane)
      @origins.swap_remove(order.crane)
      :dropped(grab, cell)
    }
    :feed(column) => {
      at = @hopper_at(column) else panic("only hoppers are fed")
      load = @pit.feed(order.crane)
      @hoppers[at].fill(load, @plant.is_on_target(load.heat))
      @origins.swap_remove(order.crane)
      :fed(column)
    }
    :grab(_, _, _) | :park(_) => none
  }
}

fn Bunker.book_stall(edit self, stall: Stall) {
  order = @order(stall.order)
  if not order.stretch.has(stall.column) { fail Refusal.off_course }
  @rail.stop(order.crane, stall.column, :stalled)
  @counts.stalls += 1
}

fn Bunker.book_recovery(edit self, side: Side) {
  crane = @rail.crane(side)
  if crane.condition is not :stalled { fail Refusal.not_stalled }
  @rail.stop(side, crane.column, :working)
  for edit lock in @locks {
    if lock.part == :crane(side) { lock.has_recovered = true }
  }
}

fn Bunker.book_reading(edit self, reading: Level) -> Change {
  at = @hopper_at(reading.hopper) else fail Refusal.unknown_hopper
  @hoppers[at].book_reading(reading.kg, @now)
  :level_set(@hoppers[at].plan.column, reading.kg)
}

fn Bunker.book_survey(edit self, survey: Survey) -> Change {
  Survey { column, row, kg } = survey
  cell = @plant.cell_at(column, row)
  if kg > @plant.pile_kg { fail Refusal.load_too_large }
  if @is_in_use(cell) { fail Refusal.pile_in_use }
  @pit.survey(cell, kg, @plant.target_heat)
  :surveyed
}

// Whether the pile may have gained or lost a load that hasn't been booked yet.
fn Bunker.is_in_use(self, cell: Cell) -> Bool {
  cell.is_in_trench() and @rail.tipping.any(tip => tip.door == cell.column)
    or Side.all.any(side => {
      @rail.crane(side).order is some(order)
        and order.move is :grab(at, _, _) | :drop(at)
        and at == cell
    })
}

fn Bunker.book_request(edit self, name: PileName) {
  cell = @plant.cell_at(name.column, name.row)
  if cell.is_in_trench() { fail Refusal.not_in_storage }
  if @pit.pile(cell).kg == 0 { fail Refusal.empty_pile }
  if @requests.has(cell) { fail Refusal.already_asked }
  @requests.push(cell)
}

fn Bunker.lock(edit self, part: Part) {
  if @is_locked(part) { fail Refusal.already_locked }
  @locks.push(Lock { part })
}

fn Bunker.unlock(edit self, part: Part) -> Change? {
  if not @is_locked(part) { fail Refusal.not_locked }
  @locks.retain(lock => lock.part != part)
  :hopper(column) = part else return none
  at = try @hopper_at(column)
  @hoppers[at].forget_reading(@now)
  :level_set(@hoppers[at].plan.column, none)
}
