// Random runs of the controller, driven by events with no simulated plant behind them. Most are of
// a small, crowded plant, and judge the worker's choices by the test's own record of where each
// load came from. The last are of a plant that may say anything.
import random
import ./bunker { Bunker }
import ./controller { Controller, start }
import ./events {
  Event, OrderId, Refusal, Stall, Weighing, answer, arrived, left, level, lock, recovered, request,
  survey, tipped, unlock,
}
import ./hoppers { Hopper }
import ./locks { Part }
import ./orders { Order, Purpose, Side }
import ./plant { Cell, Column, HopperPlan, Plant, Stock }
import ./report { Report }
import ./samples { good, pile, small_plant, unmixed, wet }
import ./waste { Heat, Weight }

const steps = 600
const columns = 6
const hopper_columns: List<Column> = [1, 3, 6]
const grab_kg = 3000
const hopper_min_kg = 5000
const hopper_max_kg = 12_000

// A hopper with more than this is well filled, and passes up waste that's off target.
const third_way_up_kg = hopper_min_kg + (hopper_max_kg - hopper_min_kg) / 3

// A hopper with more than this has no room for a full grab.
const top_up_kg = hopper_max_kg - grab_kg

// These lie on both sides of each of those. One that's here twice is drawn twice as often.
const levels_kg: List<Int> = [
  0,
  hopper_min_kg - 1,
  hopper_min_kg,
  third_way_up_kg,
  third_way_up_kg + 1,
  top_up_kg - 100,
  top_up_kg,
  top_up_kg,
  top_up_kg + 1,
  hopper_max_kg,
  hopper_max_kg,
]

// Most have room for a full grab and not a kilogram more, or for less.
const piles_kg: List<Int> = [0, 2000, 6000, 6000, 6000, 7000, 9000]

fn pick(edit rng: random.Rng, choices: [Int]) -> Int { choices[rng.below(choices.size)] }

fn draw_plant(edit rng: random.Rng) -> Plant {
  choices_kg = piles_kg[rng.below(piles_kg.size)..]
  var stock = List<Stock>()
  for column in 1..=columns {
    for row in 1..=3 {
      stock.push(pile(column, row, pick(edit rng, choices_kg), rng.between(6000, 14_000)))
    }
  }

  Plant {
    ..small_plant(stock),
    columns,
    pile_kg: 9000,
    grab_kg,
    doors: [2, 4],
    hoppers: hopper_columns.map(column => HopperPlan {
      column,
      min_kg: hopper_min_kg,
      max_kg: hopper_max_kg,
    }),
    level_timeout_s: 86_400,
  }
}

data Grab { cell: Cell, purpose: Purpose }

// `last_grabs` has the grab that any load a crane holds came from.
data Run { rng: random.Rng, controller: Controller, last_grabs: Map<Side, Grab> = Map() }

fn Run.new(seed: Int) -> Run {
  var rng = random.new(seed)
  var controller = Controller.new(draw_plant(edit rng))
  for hopper in hopper_columns { controller.hear(level(hopper, hopper_max_kg)) }
  Run { rng, controller }
}

// Half of the time, a crane that has an order carries it out. The rest can be anything.
fn Run.draw_event(edit self) -> Event {
  side = Side.all[@rng.below(2)]
  crane = @controller.bunker.rail.crane(side)
  if crane.condition is :stalled and @rng.below(3) == 0 { return recovered(side) }

  if crane.order is some(order) and @rng.below(2) == 0 {
    if @rng.below(10) == 0 {
      return :stalled(Stall { order: order.id, column: crane.column })
    }

    return answer(order, kg => pick(edit @rng, [0, kg / 2, kg, kg, kg + 1, kg + 1, kg + 200]))
  }

  hopper = hopper_columns[@rng.below(hopper_columns.size)]
  part = if @rng.below(3) == 0 { Part.crane(side) } else { Part.hopper(hopper) }
  column = @rng.between(1, columns)
  row = @rng.between(1, 3)
  match @rng.below(20) {
    0 => arrived("{side}", grab_kg, @rng.between(6000, 14_000))
    1..=3 => tipped("{side}")
    4 => lock(part)
    5..=9 => unlock(part)
    10..=12 => survey(column, row, pick(edit @rng, piles_kg))
    13 => request(column, row)
    else => level(hopper, pick(edit @rng, levels_kg))
  }
}

// Returns the order that the event answers, if any. An event that's refused changes nothing.
fn Run.hear(edit self, event: Event) -> Order? {
  open = Side.all.filter_map(side => @controller.bunker.rail.crane(side).order)
  @controller.hear(event) catch Refusal(_) { return none }
  order = try open.first_where(it => @controller.bunker.rail.crane(it.crane).order is none)
  if event is :grabbed(_) and order.move is :grab(cell, _, purpose) {
    @last_grabs[order.crane] = Grab { cell, purpose }
  }

  order
}

fn Run.direct(edit self) -> List<Order> {
  @controller.direct().filter_map(command => if command is :crane(order) { order } else { none })
}

fn hopper_at(bunker: Bunker, column: Column) -> Hopper {
  bunker.hoppers.first_where(it => it.plan.column == column) else panic("only hoppers are fed")
}

fn is_low(bunker: Bunker, column: Column) -> Bool {
  hopper_at(bunker, column).level_kg is some(kg)
    and kg < hopper_min_kg
    and not bunker.is_locked(:hopper(column))
}

fn has_room(bunker: Bunker, column: Column, load_kg: Int) -> Bool {
  hopper_at(bunker, column).level_kg is some(kg) and kg + load_kg <= hopper_max_kg
}

// The hopper that the crane's load was grabbed for.
fn Run.own_hopper(self, side: Side) -> Column? {
  if @controller.bunker.pit.held(side).kg == 0 { return none }
  if @last_grabs.get(side)?.purpose is some(:feed(column)) { column } else { none }
}

test "a load goes to its own hopper if it can, unless another is low" (seed: u32) {
  var run = Run.new(seed)
  for _ in 0..steps {
    // A simulation gives the worker all of a second's events at once.
    for _ in 0..run.rng.between(1, 3) { _ = run.hear(run.draw_event()) }
    before = run.controller.bunker
    sent = run.direct()
    for side in Side.all {
      own = run.own_hopper(side) else continue
      can_go = before.rail.crane(side).is_idle()
        and not run.controller.bunker.is_halted(side)
        and before.rail.reach(side).has(own)
        and not before.is_locked(:hopper(own))
        and has_room(before, own, before.pit.held(side).kg)
      if not can_go or hopper_columns.any(it => it != own and is_low(before, it)) { continue }

      // If the other crane has as good a reason to go, there may be no room for both.
      is_outranked = sent.any(order => {
        order.crane != side
          and order.move is :feed(fed)
          and (is_low(before, fed) or run.own_hopper(order.crane) == fed)
      })

      expect is_outranked or sent.any(order => order.crane == side and order.move == :feed(own))
    }
  }
}

test "a well-filled hopper gets no off-target load but its own, if storage has room" (seed: u32) {
  var run = Run.new(seed)
  for _ in 0..steps {
    _ = run.hear(run.draw_event())
    for order in run.direct() {
      :feed(fed) = order.move else continue
      bunker = run.controller.bunker
      load = bunker.pit.held(order.crane)
      is_well_filled = hopper_at(bunker, fed).level_kg is some(kg) and kg > third_way_up_kg
      if is_well_filled and (load.heat - good).abs() > 1000 and run.own_hopper(order.crane) != fed {
        expect not bunker.pit.cells.any(cell => {
          cell.row > 1
            and bunker.rail.reach(order.crane).has(cell.column)
            and bunker.pit.pile(cell).kg + load.kg <= bunker.plant.pile_kg
        })
      }
    }
  }
}

// The pile that this `drop` put a load back on, if that's where the load came from.
fn Run.put_back(self, order: Order) -> Grab? {
  grab = try @last_grabs.get(order.crane)
  if order.move == :drop(grab.cell) { grab } else { none }
}

test "a pile that got its own load back is only mixed on request, until its weight changes" (
  seed: u32,
) {
  var run = Run.new(seed), futile_kg = Map<Cell, Int>()
  for _ in 0..steps {
    event = run.draw_event()
    answered = run.hear(event)
    bunker = run.controller.bunker
    if event is :done(_)
        and answered is some(order)
        and run.put_back(order) is some(Grab { cell, purpose: :mix }) {
      futile_kg[cell] = bunker.pit.pile(cell).kg
    }

    futile_kg.retain((cell, kg) => bunker.pit.pile(cell).kg == kg)
    for order in run.direct() {
      if order.move is :grab(cell, _, :mix) {
        expect bunker.requests.has(cell) or not futile_kg.has(cell)
      }
    }
  }
}

// Notes the level of the hopper that the crane's load was grabbed for, if the load doesn't fit.
fn Run.note_misfit(self, side: Side, edit levels: Map<Column, Size?>) {
  own = @own_hopper(side) else return
  if not has_room(@controller.bunker, own, @controller.bunker.pit.held(side).kg) {
    levels[own] = hopper_at(@controller.bunker, own).level_kg
  }
}

test "a hopper that had no room for its load isn't topped up at that level" (seed: u32) {
  var run = Run.new(seed), misfit_at = Map<Column, Size?>()
  for _ in 0..steps {
    event = run.draw_event()
    if run.hear(event) is some(order) and event is :grabbed(_) {
      run.note_misfit(order.crane, edit misfit_at)
    }

    bunker = run.controller.bunker
    misfit_at.retain((column, kg) => hopper_at(bunker, column).level_kg == kg)
    for order in run.direct() {
      match order.move {
        :grab(_, _, :feed(column)) => expect is_low(bunker, column) or not misfit_at.has(column)
        :drop(_) | :feed(_) => run.note_misfit(order.crane, edit misfit_at)
        :grab(_, _, :clear | :mix) | :park(_) => {}
      }
    }
  }
}

// Lighter grabs than these need more than a day for the work itself.
type GrabPercent = Int where 50 <= it <= 110

// The plant does nothing but answer orders, in 30 s each.
fn expect_rest(take controller: Controller, weigh: fn(Int) -> Int) {
  var quiet_s = 0
  while quiet_s < 1000 {
    expect controller.bunker.now < 80_000
    controller.advance(controller.bunker.now + 30)
    quiet_s += 30
    for side in Side.all {
      order = controller.bunker.rail.crane(side).order else continue
      quiet_s = 0
      controller.hear(answer(order, weigh))
    }

    _ = controller.direct()
  }
}

test "the cranes come to rest, if every grab is light or heavy by the same share" (
  seed: u32,
  percent: GrabPercent,
  extra_kg: u8,
) {
  var run = Run.new(seed)
  for _ in 0..50 {
    _ = run.hear(run.draw_event())
    _ = run.direct()
  }

  expect_rest(run.controller, kg => (kg * percent).ceil_div(100) + extra_kg)
}

// The dry pile has room for a full grab, and no more.
test "the cranes come to rest, if heavy grabs outweigh their piles" (seed: u32, is_fixed: Bool) {
  var rng = random.new(seed), stock: List<Stock> = [pile(5, 2, 17_000, 11_000)]
  for column in 1..=rng.between(2, 4) {
    stock.push(pile(column, 2, rng.between(2900, 3050), rng.between(5000, 5050)))
  }

  extra_kg = rng.between(1, 200)
  expect_rest(start(stock), kg => extra_kg + if is_fixed { grab_kg } else { kg })
}

test "after a light grab, a pile is left alone for two minutes or until other waste lands on it" (
  seed: u32,
) {
  var run = Run.new(seed), light_at = Map<Cell, Int>()
  for step in 0..steps {
    now = 5 * step
    run.controller.advance(now)
    tipping = run.controller.bunker.rail.tipping
    event = run.draw_event()
    var landed: Cell? = none
    if event is :tipped(it)
        and tipping.first_where(tip => tip.truck.name == it.truck) is some(tip) {
      landed = Cell { column: tip.door, row: 1 }
    }

    if run.hear(event) is some(order) {
      if event is :grabbed(it) and order.move is :grab(cell, kg, _) and 4 * it.kg < 3 * kg {
        light_at[cell] = now
      }

      if event is :done(_) and order.move is :drop(cell) and run.put_back(order) is none {
        landed = cell
      }
    }

    bunker = run.controller.bunker
    if landed is some(cell) {
      light_at.swap_remove(cell)
      expect not bunker.rests.until.has(cell)
    }

    for order in run.direct() {
      if order.move is :grab(cell, _, purpose) and light_at.get(cell) is some(then) {
        expect now >= then + 120 or purpose is :mix and bunker.requests.has(cell)
      }
    }
  }
}

// A faulty plant

// What the small plant might say if it were faulty, aimed at the orders and trucks that exist.
type Blurt =
  | arrive(truck: Bool, kg: u16, Heat)
  | tip(truck: Bool)
  | leave(truck: Bool, is_west_door: Bool?)
  | weigh(Side, Weight)
  | finish(Side)
  | stall(Side, column: i8)
  | recover(Side)
  | measure(is_west: Bool, Weight)
  | survey(column: u8, row: u8, kg: u16)
  | pause(seconds: u8)

fn open_order(controller: Controller, side: Side) -> Int? {
  controller.bunker.rail.crane(side).order?.id
}

// A crane that has no order says nothing, and what is said may be refused.
fn Blurt.tell(self, edit controller: Controller) {
  event: Event = match self {
    :arrive(truck, kg, heat) => arrived("{truck}", kg, heat)
    :tip(truck) => tipped("{truck}")
    :leave(truck, is_west_door) =>
      left("{truck}", is_west_door.map(is_west => if is_west { 4 } else { 5 }))
    :weigh(side, kg) => :grabbed(Weighing { order: open_order(controller, side) else return, kg })
    :finish(side) => :done(OrderId { order: open_order(controller, side) else return })
    :stall(side, column) =>
      :stalled(Stall { order: open_order(controller, side) else return, column })
    :recover(side) => recovered(side)
    :measure(is_west, kg) => level(if is_west { 2 } else { 7 }, kg)
    :survey(column, row, kg) => survey(column % 10, row % 5, kg)
    :pause(seconds) => {
      controller.advance(controller.bunker.now + 10 * Int(seconds))
      return
    }
  }

  controller.hear(event) catch Refusal(_) {}
}

test "whatever the plant says, no pile overflows and the report adds up" (blurts: List<Blurt>) {
  var c = start(unmixed + [pile(4, 1, 9000, wet), pile(7, 3, 19_000, good)])
  for blurt in blurts {
    _ = c.direct()
    blurt.tell(edit c)

    Report { balance, stock, furnaces, .. } = Report.of(c.bunker)
    weights = stock.map(it => it.layers.sum(layer => Int(layer.kg)))
    expect weights.all(kg => kg <= 20_000) and weights.sum() == balance.in_pit_kg
    expect furnaces.sum(furnace => furnace.fed_kg) == balance.fed_kg
  }
}

test "whatever the plant says, each silence gets one alarm, on time, and nothing is mixed in it" (
  blurts: List<Blurt>,
  timeout_s: u8,
) {
  plant = Plant { ..small_plant(unmixed), level_timeout_s: 1 + 3 * Int(timeout_s) }
  var c = Controller.new(plant), read_at = Map.of([2, 7], hopper => (hopper, 0))
  var reported = Set<Int>()
  for blurt in blurts {
    blurt.tell(edit c)
    if blurt is :measure(is_west, _) {
      read_at[if is_west { 2 } else { 7 }] = c.bunker.now
      reported.swap_remove(if is_west { 2 } else { 7 })
    }

    said = c.direct()
    for hopper, time in read_at {
      is_silent = c.bunker.now - time > plant.level_timeout_s
      alarms = if is_silent and reported.add(hopper) { 1 } else { 0 }
      expect said.count(it => it is :hopper_alarm(column) and column == hopper) == alarms
      expect not (is_silent
        and said.any(it => it is :crane(order) and order.move is :grab(_, _, :mix)))
    }
  }
}
