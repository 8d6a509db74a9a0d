// Runs of the controller against the simulated plant. All but one go through `Trial`, which has
// the checks.
import ./bunker { Bunker }
import ./events { request, survey }
import ./lock_watch { Watch }
import ./locks { Part }
import ./orders { Side }
import ./plant { Cell, Stock }
import ./report { Report }
import ./samples { good, pile, small_plant }
import ./shapes {
  Convoy, Place, Places, Rush, Shape, Share, convoy_deliveries, cramped_plant, deliveries_of,
}
import ./site { Percent }

const example_plant: [u8] = embed "../examples/plant.json"
const example_trucks: [u8] = embed "../examples/trucks.csv"
const day_s = 86_400

type FaultPercent = Int where 0 <= it <= 30

// A generated plant's sizes all go by its grab, so its furnaces do too. A grab every two minutes
// keeps the cranes busy, and burns even a full pit in a few hours.
const grabs_burned_per_hour = 30

fn busy_conditions(
  plant: Plant,
  light_percent: Percent,
  stall_percent: Percent,
  seed: Int,
) -> Conditions {
  burn_kg_per_hour = grabs_burned_per_hour * plant.grab_kg
  Conditions { burn_kg_per_hour, light_percent, stall_percent, seed }
}

const nothing_burns = Conditions {
  burn_kg_per_hour: 0,
  light_percent: 0,
  stall_percent: 0,
  seed: 1,
}

// Tells the controller what each pile really weighs, or that it's full if that's too much.
fn Simulation.survey_all(edit self) {
  for cell in copy @controller.bunker.pit.cells {
    kg = min(@site.pile_kg.get(cell) else 0, @controller.bunker.plant.pile_kg)
    @controller.hear(survey(cell.column, cell.row, kg)) catch :pile_in_use {}
  }
}

// As `step`, but each truck is weighed in as `told` says, whatever it really brings, and the
// piles are surveyed now and then.
fn Simulation.step_with_scales(edit self, told: Map<Text, Arrival>) -> Exchange {
  // The interval is prime, so that it doesn't keep finding the same pile in use.
  if @site.now > 0 and @site.now % 601 == 0 { @survey_all() }
  heard = @site.step().map(event => {
    :arrived(real) = event else return event
    Event.arrived(told.get(real.truck) else panic("each truck is weighed"))
  })

  @exchange(heard)
}

// Each request comes `gap` seconds after the one before, for one of the piles in storage.
data Wish { gap: u8, place: Place, is_at_back: Bool }

type Wishes = List<Wish> where it.size <= 12

data Request { gap_s: Int, cell: Cell }

// The simulated plant makes no requests, so this makes them, and keeps its own list.
data Operator {
  coming: List<Request> = [],
  last_s: Int = 0,
  waiting: Set<Cell> = Set(),
  // The grabs for mixing that it hadn't asked for.
  unasked_grabs: Int = 0,
}

fn Operator.new(wishes: Wishes, shape: Shape) -> Operator {
  coming = wishes.map(wish => {
    row = if wish.is_at_back { shape.rows } else { 2 }
    Request { gap_s: wish.gap, cell: Cell { column: shape.column(wish.place), row } }
  })

  Operator { coming }
}

fn Operator.ask(edit self, edit simulation: Simulation) {
  while @coming.first() is some(next) and simulation.site.now >= @last_s + next.gap_s {
    cell = @coming.remove(0).cell
    @last_s = simulation.site.now
    event = request(cell.column, cell.row)
    if simulation.site.pile_kg.get(cell) == 0 {
      expect simulation.controller.hear(event) fails Refusal.empty_pile
    } else if @waiting.add(cell) {
      simulation.controller.hear(event)
    } else {
      expect simulation.controller.hear(event) fails Refusal.already_asked
    }
  }
}

fn Operator.watch(edit self, exchange: Exchange, site: Site) {
  @waiting.retain(cell => site.pile_kg.get(cell) != 0)
  for message in exchange.sent {
    if message is :grab(order) and order.purpose == "mix" and order.row is some(row) {
      if not @waiting.swap_remove(Cell { column: order.column, row }) { @unasked_grabs += 1 }
    }
  }
}

// How the controller's books stand to the site's real weights.
type Books =
  | exact
  | phantom_piles                           // They have piles that aren't really there.
  | wrong_scales(told: Map<Text, Arrival>)  // Any weight may be wrong, but there are surveys.

// A simulation that's judged as it goes, by the site's own positions and weights. Every trial has
// every check, but for those that wrong books can't meet, which each say so.
data Trial {
  simulation: Simulation,
  conditions: Conditions,
  trucks: Int,
  // What the site began with, and all that the trucks really bring.
  total_kg: Int,
  books: Books = :exact,
  operator: Operator = Operator {},
  lock_watch: Watch = Watch {},
}

// The site begins with `real_stock` if that's given, whatever the plant file says.
fn Trial.new(
  plant: Plant,
  deliveries: [Delivery],
  conditions: Conditions,
  outages: [Outage] = [],
  real_stock: List<Stock>? = none,
) -> Trial {
  var simulation = Simulation.new(plant, deliveries, conditions, outages)
  if real_stock is some(stock) {
    simulation.site = Site.new(Plant { ..plant, stock }, deliveries, conditions, outages)
  }

  total_kg = simulation.site.pile_kg.values().sum() + deliveries.sum(it => Int(it.arrival.kg))
  Trial { simulation, conditions, trucks: deliveries.size, total_kg }
}

// No trial needs two days, so one that lasts that long is stuck.
fn Trial.step(edit self) -> Exchange {
  expect @simulation.site.now < 2 * day_s
  @operator.ask(edit @simulation)
  exchange = match @books {
    :exact | :phantom_piles => @simulation.step()
    :wrong_scales(told) => @simulation.step_with_scales(told)
  }

  @expect_rules(exchange)
  @lock_watch.check(exchange, @simulation.site, @simulation.controller.bunker.plant)
  @operator.watch(exchange, @simulation.site)
  exchange
}

fn Trial.expect_rules(self, exchange: Exchange) {
  Site { cranes, open_doors, hopper_kg, pile_kg, .. } = @simulation.site
  Bunker { plant, pit, .. } = @simulation.controller.bunker
  expect cranes[0].column < cranes[1].column
  expect open_doors.all(open => cranes.all(crane => crane.column != open.door))
  if exchange.heard.is_empty() { return }

  // Only a heavy grab can overfill a hopper, and the site's are at most 5% over.
  expect plant.hoppers.all(
    hopper => hopper_kg.get(hopper.column) is some(kg) and kg <= hopper.max_kg + plant.grab_kg / 20
  )

  expect cranes[0].held_kg == pit.west_grab.kg and cranes[1].held_kg == pit.east_grab.kg
  if exchange.sent.is_empty() { return }

  // Wrong books don't match the piles, and may let one overflow.
  if @books is :exact {
    for cell, kg in pile_kg { expect kg == pit.pile(cell).kg and kg <= plant.pile_kg }
  }

  // A reading is up to ten seconds old.
  unread_kg = (10 * @conditions.burn_kg_per_hour).ceil_div(3600)
  if exchange.sent.any(message => message is :grab(order) and order.purpose == "mix") {
    expect plant.hoppers.all(hopper => {
      hopper_kg.get(hopper.column) is some(kg) and kg + unread_kg >= hopper.min_kg
        or @simulation.controller.bunker.is_locked(:hopper(hopper.column))
    })
  }
}

// Whether every truck has tipped, all of the real waste has been fed, and the books are bare. With
// no surveys, piles that aren't really there stay on the books for good.
fn Trial.is_all_burned(self) -> Bool {
  Bunker { counts, pit, .. } = @simulation.controller.bunker
  counts.tipped_trucks == @trucks
    and pit.fed_kg >= @total_kg
    and (@books is :phantom_piles or pit.left_kg() == 0)
}

fn expect_all_burned(take trial: Trial) {
  while not trial.is_all_burned() { _ = trial.step() }

  Simulation { site, controller } = trial.simulation
  expect site.pile_kg.values().sum() == 0 and site.cranes.all(crane => crane.held_kg == 0)

  // Piles that aren't really there count as received.
  expect trial.books is :phantom_piles or controller.bunker.pit.received_kg == trial.total_kg
}

fn report_after(take trial: Trial, seconds: Int) -> Report {
  while trial.simulation.site.now < seconds { _ = trial.step() }
  Report.of(trial.simulation.controller.bunker)
}

test "the example day keeps the furnaces evenly fed, through light grabs and stalls" {
  set_time_limit(120s)
  plant = Plant.parse(example_plant)
  deliveries = parse_schedule(example_trucks.utf8_lossy(), day_s)
  conditions = Conditions { burn_kg_per_hour: 15_000, light_percent: 10, stall_percent: 1, seed: 1 }
  report = report_after(Trial(plant, deliveries, conditions), day_s)
  expect report.counts.tipped_trucks == 80
  expect report.counts.light_grabs > 0 and report.counts.stalls > 0 and report.counts.mix_grabs > 0
  expect report.balance.received_kg == 240_000 + deliveries.sum(it => Int(it.arrival.kg))
  for furnace in report.furnaces {
    expect furnace.empty_s == 0 and furnace.on_target_percent is some(percent) and percent >= 90
  }
}

test "in any cramped plant, the rules hold and all of the waste is burned in the end" (
  doors: Places,
  hoppers: Places,
  rush: Rush,
  light_percent: FaultPercent,
  stall_percent: FaultPercent,
  seed: u16,
) {
  set_time_limit(120s)
  deliveries = deliveries_of(rush.map(((time, kg, heat)) => (time, Weight(kg), heat)))
  conditions = Conditions { burn_kg_per_hour: 15_000, light_percent, stall_percent, seed }
  expect_all_burned(Trial(cramped_plant(doors, hoppers), deliveries, conditions))
}

test "whatever the sizes and the stock, the rules hold and all of the waste is burned in the end" (
  shape: Shape,
  convoy: Convoy,
  light_percent: FaultPercent,
  stall_percent: FaultPercent,
  seed: u16,
) {
  set_time_limit(120s)
  plant = Plant.parse(json.encode(shape.plant()))
  deliveries = convoy_deliveries(convoy, plant)
  conditions = busy_conditions(plant, light_percent, stall_percent, seed)
  expect_all_burned(Trial(plant, deliveries, conditions))
}

// The books are only an estimate. Here they have piles in storage that aren't really there.
test "whatever piles yield nothing, every truck tips and all of the real waste is burned" (
  shape: Shape,
  is_real: [Bool; 15],
  convoy: Convoy,
  light_percent: FaultPercent,
  seed: u16,
) {
  set_time_limit(120s)
  plant = shape.plant()
  stock = plant.stock.filter(it => it.row == 1 or is_real[3 * (it.column - 1) + it.row - 1])
  deliveries = convoy_deliveries(convoy, plant)
  conditions = busy_conditions(plant, light_percent, stall_percent: 0, seed)
  trial = Trial(plant, deliveries, conditions, real_stock: stock)
  expect_all_burned(Trial { ..trial, books: :phantom_piles })
}

// Each load and each layer of the stock really weighs `real_percent` of what the books are told.
test "however wrong the scales, surveys get every truck tipped and leave the books bare" (
  shape: Shape,
  convoy: Convoy,
  real_percent: Share,
  light_percent: FaultPercent,
  stall_percent: FaultPercent,
  seed: u16,
) {
  set_time_limit(120s)
  plant = shape.plant()
  var deliveries = convoy_deliveries(convoy, plant), stock = plant.stock
  told = Map.of(deliveries, it => (it.arrival.truck, it.arrival))
  for edit delivery in deliveries {
    delivery.arrival.kg = delivery.arrival.kg * real_percent / 100
  }

  for edit stocked in stock {
    for edit layer in stocked.layers { layer.kg = layer.kg * real_percent / 100 }
  }

  conditions = busy_conditions(plant, light_percent, stall_percent, seed)
  trial = Trial(plant, deliveries, conditions, real_stock: stock)
  expect_all_burned(Trial { ..trial, books: :wrong_scales(told) })
}

fn parts_of(plant: Plant) -> List<Part> {
  Side.all.map(side => Part.crane(side))
    + plant.hoppers.map(hopper => Part.hopper(hopper.column))
    + plant.doors.map(door => Part.door(door))
}

// An outage begins `gap` steps of 7 s after its part's last one, and lasts for `length` more.
data Spell { part: u8, gap: u8, length: u8 }

type Spells = List<Spell> where it.size <= 12

test "whatever is locked for a while, people are safe and all of the waste is burned in the end" (
  shape: Shape,
  convoy: Convoy,
  spells: Spells,
  light_percent: FaultPercent,
  stall_percent: FaultPercent,
  seed: u16,
) {
  set_time_limit(120s)
  plant = shape.plant()
  parts = parts_of(plant)
  var outages = List<Outage>()
  for spell in spells {
    what = parts[spell.part % parts.size]
    from = (outages.last_where(it => it.what == what)?.until else 0s) + 7s * spell.gap
    outages.push(Outage { what, from, until: from + 1s + 7s * spell.length })
  }

  conditions = busy_conditions(plant, light_percent, stall_percent, seed)
  expect_all_burned(Trial(plant, convoy_deliveries(convoy, plant), conditions, outages))
}

// A crane that's locked where it stalled may bar the way for good, so none stalls here.
test "one hopper, one door and one crane burn all of the waste, with the rest locked for good" (
  shape: Shape,
  convoy: Convoy,
  side: Side,
  starts: [u8; 8],
  light_percent: FaultPercent,
  seed: u16,
) {
  set_time_limit(120s)
  plant = shape.plant()
  kept = [Part.crane(side), :hopper(plant.hoppers[0].column), :door(plant.doors[0])]
  var outages = List<Outage>()
  for at, what in parts_of(plant) {
    if not kept.has(what) {
      outages.push(Outage { what, from: 3s * starts[at], until: 100h })
    }
  }

  conditions = busy_conditions(plant, light_percent, stall_percent: 0, seed)
  expect_all_burned(Trial(plant, convoy_deliveries(convoy, plant), conditions, outages))
}

// This isn't a trial, since all that it asks is that two runs agree.
test "a plant with a hopper and a door locked gives the orders of one that lacks them" (
  shape: Shape,
  convoy: Convoy,
  stall_percent: FaultPercent,
  seed: u16,
) {
  set_time_limit(120s)
  whole = shape.plant()
  var smaller = copy whole, locked = List<Part>()
  if whole.hoppers.size > 1 { locked.push(:hopper(smaller.hoppers.remove(0).column)) }
  if whole.doors.size > 1 { locked.push(:door(smaller.doors.remove(0))) }
  deliveries = convoy_deliveries(convoy, whole)
  conditions = busy_conditions(whole, light_percent: 10, stall_percent, seed)
  plant = Plant { ..whole, locked: locked.map(part => part.name()) }
  var with_locks = Simulation.new(plant, deliveries, conditions)
  var without = Simulation.new(smaller, deliveries, conditions)
  for _ in 0..3600 {
    expect with_locks.step().sent.filter(message => message is not :safe(_)) == without.step().sent
  }
}

test "whatever is asked for, the rules hold and all of the waste is burned in the end" (
  shape: Shape,
  convoy: Convoy,
  wishes: Wishes,
  light_percent: FaultPercent,
  stall_percent: FaultPercent,
  seed: u16,
) {
  set_time_limit(120s)
  plant = shape.plant()
  deliveries = convoy_deliveries(convoy, plant)
  conditions = busy_conditions(plant, light_percent, stall_percent, seed)
  trial = Trial(plant, deliveries, conditions)
  expect_all_burned(Trial { ..trial, operator: Operator(wishes, shape) })
}

// Whether each crane holds a load that no pile in storage has room for, so that neither is free.
fn are_both_stuck_with_loads(site: Site, plant: Plant) -> Bool {
  site.cranes.all(crane => site.pile_kg.all((cell, kg) => {
    cell.is_in_trench() or kg + crane.held_kg > plant.pile_kg
  }))
}

// Everything is on target and nothing burns, so only a request takes waste from storage.
test "each request gets just one grab, through light grabs and stalls" (
  shape: Shape,
  convoy: Convoy,
  wishes: Wishes,
  light_percent: FaultPercent,
  stall_percent: FaultPercent,
  seed: u16,
) {
  set_time_limit(120s)
  plant = Plant { ..shape.plant(), heat_tolerance: 150_000 }
  conditions = Conditions { ..nothing_burns, light_percent, stall_percent, seed }
  var trial = Trial(plant, convoy_deliveries(convoy, plant), conditions), last_order_s = 0
  trial.operator = Operator(wishes, shape)
  while not trial.operator.coming.is_empty()
      or not trial.operator.waiting.is_empty()
        and not are_both_stuck_with_loads(trial.simulation.site, plant)
      or trial.simulation.site.now < last_order_s + 200 {
    exchange = trial.step()
    expect trial.operator.unasked_grabs == 0
    if exchange.sent.any(message => message is :grab(_)) { last_order_s = exchange.time_s }
  }
}

test "mixing comes to an end" (heats: [Heat; 5], heat_tolerance: u8) {
  set_time_limit(120s)
  stock = List.filled_by(5, at => pile(at + 1, 2, 7000, heats[at] % 20_000))
  plant = Plant { ..small_plant(stock), heat_tolerance }
  var trial = Trial(plant, [], nothing_burns), last_order_s = 0
  while trial.simulation.site.now < last_order_s + 200 {
    expect trial.simulation.site.now < 4 * 3600
    exchange = trial.step()
    if not exchange.sent.is_empty() { last_order_s = exchange.time_s }
  }
}

test "a truck that can't be simulated is named" {
  header = "truck,arrives,kg,heat\n"
  expect parse_schedule("{header}A,1:00:01,1,1\n", 3600) fails BadTruck { truck: "A", .. }

  deliveries = parse_schedule("{header}B,0:00:05,20001,9000\n", 3600)
  expect report_after(Trial(small_plant(), deliveries, nothing_burns), 10) fails BadTruck {
    truck: "B",
    ..,
  }
}
