// A simulated plant, which obeys messages and answers with events, a second at a time. It keeps
// its own weights and positions, and does as it's told even if that's unsafe, so tests can judge
// the controller by it.
import random
import ./events { Arrival, CraneName, Event, Level, OrderId, Stall, TruckName, Weighing }
import ./messages { CraneOrder, Message }
import ./orders { Side }
import ./outages { Notice, Outage, notices }
import ./plant { Cell, Column, Plant, Row }
import ./waste { Weight }

const column_s = 4
const grab_s = 30
const release_s = 15
const tipping_s = 180
const reading_interval_s = 10
const shortest_stall_s = 120
const longest_stall_s = 1200

pub type Percent = Int where 0 <= it <= 100

pub data Conditions {
  burn_kg_per_hour: Weight,
  light_percent: Percent,
  stall_percent: Percent,
  seed: Int,
}

pub data Delivery { at_s: Int, arrival: Arrival }

type Work = grab(Cell, kg: Int) | drop(Cell) | feed | park

// The travel comes first, and then the work. Each time is counted from the order.
data Task { order: Int, goal: Int, work: Work, ends_s: Int, stalls_s: Int?, spent_s: Int = 0 }

type Activity = idle | busy(Task) | stalled(until: Int)

pub type Crane {
  side: Side,
  pub readonly column: Int,
  pub readonly held_kg: Int = 0,
  activity: Activity = :idle,
}

pub data OpenDoor { door: Column, arrival: Arrival, until: Int }

pub type Site {
  conditions: Conditions,
  rng: random.Rng,
  coming: Deque<Delivery>,
  planned: Deque<Notice>,
  waiting: Map<Text, Arrival> = Map(),
  pub readonly now: Int = 0,
  pub readonly cranes: List<Crane>,
  pub readonly open_doors: List<OpenDoor> = [],
  pub readonly pile_kg: Map<Cell, Int>,
  pub readonly hopper_kg: Map<Int, Int>,
}

// The hoppers start full, and the cranes in their bays.
pub fn Site.new(
  plant: Plant,
  deliveries: [Delivery],
  conditions: Conditions,
  outages: [Outage] = [],
) -> Site {
  var coming = Deque<Delivery>()
  for delivery in deliveries.sorted_by(it => it.at_s) { coming.push_back(delivery) }
  var planned = Deque<Notice>()
  for notice in notices(outages) { planned.push_back(notice) }
  Site {
    conditions,
    rng: random.new(conditions.seed),
    coming,
    planned,
    cranes: [Crane { side: :west, column: 0 }, Crane { side: :east, column: plant.columns + 1 }],
    pile_kg: Map.of(
      plant.stock,
      pile => (
        Cell { column: pile.column, row: pile.row },
        pile.layers.sum(layer => Int(layer.kg)),
      ),
    ),
    hopper_kg: Map.of(plant.hoppers, hopper => (Int(hopper.column), Int(hopper.max_kg))),
  }
}

pub fn Site.obey(edit self, message: Message) {
  match message {
    :grab(order) =>
      @start(order, :grab(cell_of(order), order.kg else panic("a grab has a weight")), grab_s)
    :drop(order) => @start(order, :drop(cell_of(order)), release_s)
    :feed(order) => @start(order, :feed, release_s)
    :park(order) => @start(order, :park, 0)
    :tip(order) => {
      arrival = @waiting.swap_remove(order.truck) else panic("only a waiting truck gets a door")
      @open_doors.push(OpenDoor { door: order.door, arrival, until: @now + tipping_s })
    }
    :crane_overdue(_)
      | :truck_overdue(_)
      | :hopper_overdue(_)
      | :safe(_)
      | :refused(_)
      | :report(_) => {}
  }
}

fn cell_of(order: CraneOrder) -> Cell {
  Cell { column: order.column, row: order.row else panic("an order for a pile has a row") }
}

fn Site.start(edit self, order: CraneOrder, work: Work, work_s: Int) {
  edit crane = @cranes[Int(order.crane)]
  if crane.activity is not :idle { panic("only an idle crane gets an order") }
  ends_s = column_s * (order.column - crane.column).abs() + work_s
  stalls_s: Int? = if @rng.below(100) < @conditions.stall_percent {
    @rng.between(1, ends_s)
  } else {
    none
  }

  crane.activity = :busy(Task { order: order.order, goal: order.column, work, ends_s, stalls_s })
}

// Lets a second pass, and returns what happened in it.
pub fn Site.step(edit self) -> List<Event> {
  @now += 1
  var happened = List<Event>()
  while @planned.first() is some(next) and next.at.seconds() <= @now {
    happened.push(next.event)
    _ = @planned.pop_front()
  }

  while @coming.first() is some(next) and next.at_s <= @now {
    @waiting[next.arrival.truck] = next.arrival
    happened.push(:arrived(next.arrival))
    _ = @coming.pop_front()
  }

  for open in @open_doors {
    if open.until > @now { continue }
    @pile_kg.get_or_insert(Cell { column: open.door, row: 1 }, 0) += open.arrival.kg
    happened.push(:tipped(TruckName { truck: open.arrival.truck }))
  }

  @open_doors.retain(open => open.until > @now)
  for at in 0..2 {
    if @step_crane(at) is some(event) { happened.push(event) }
  }

  // Taking the difference of two totals keeps the fractions of a kilogram.
  rate = @conditions.burn_kg_per_hour
  burned = rate * @now / 3600 - rate * (@now - 1) / 3600
  for hopper, edit kg in @hopper_kg {
    kg -= min(kg, burned)
    if @now % reading_interval_s == 1 { happened.push(:level(Level { hopper, kg })) }
  }

  happened
}

fn Site.step_crane(edit self, at: Int) -> Event? {
  edit crane = @cranes[at]
  match crane.activity {
    :idle => none
    :stalled(until) => {
      if @now < until { return none }
      crane.activity = :idle
      :recovered(CraneName { crane: crane.side })
    }
    :busy(task) => {
      spent_s = task.spent_s + 1
      if spent_s % column_s == 0 { crane.column += (task.goal - crane.column).sign() }
      if spent_s == task.stalls_s {
        crane.activity = :stalled(@now + @rng.between(shortest_stall_s, longest_stall_s))
        return :stalled(Stall { order: task.order, column: crane.column })
      }

      if spent_s < task.ends_s {
        crane.activity = :busy(Task { ..task, spent_s })
        return none
      }

      crane.activity = :idle
      @finish(at, task)
    }
  }
}

fn Site.finish(edit self, at: Int, task: Task) -> Event {
  edit crane = @cranes[at]
  match task.work {
    :grab(cell, ordered_kg) => {
      is_light = @rng.below(100) < @conditions.light_percent
      percent = if is_light { @rng.between(0, 70) } else { @rng.between(90, 105) }
      edit pile_kg = @pile_kg.get_or_insert(cell, 0)

      // A sound grab picks up all of the last bit.
      kg = if not is_light and pile_kg <= ordered_kg {
        pile_kg
      } else {
        min(pile_kg, ordered_kg * percent / 100)
      }

      pile_kg -= kg
      crane.held_kg += kg
      return :grabbed(Weighing { order: task.order, kg })
    }
    :drop(cell) => @pile_kg.get_or_insert(cell, 0) += replace(edit crane.held_kg, 0)
    :feed => {
      edit level = @hopper_kg.get(task.goal) else panic("only hoppers are fed")
      level += replace(edit crane.held_kg, 0)
    }
    :park => {}
  }

  :done(OrderId { order: task.order })
}
