// Turns events and the passing of time into commands for the plant. It uses no ports, so the live
// worker and the simulator run the same code.
import ./bunker { Bunker }
import ./events { Event }
import ./orders { Order, Side }
import ./planner
import ./plant { Cell, Plant }
import ./trucks { Tipping }

pub type Command = crane(Order) | tip(Tipping) | crane_alarm(Order) | door_alarm(Tipping)

pub type Controller { pub readonly bunker: Bunker, last_order: Int = 0 }

pub fn Controller.new(plant: Plant) -> Controller { Controller { bunker: Bunker.new(plant) } }

pub fn Controller.advance(edit self, now: Int) { @bunker.advance(now) }

pub fn Controller.hear(edit self, event: Event) { @bunker.apply(event) }

// Starts all that can start, and returns the commands for it.
pub fn Controller.direct(edit self) -> List<Command> {
  var commands = @raise_alarms()
  while @start_next() is some(command) { commands.push(command) }
  commands
}

// What's overdue keeps its part of the rail, but the planner stops counting on it.
fn Controller.raise_alarms(edit self) -> List<Command> {
  var alarms = List<Command>()
  for side in Side.all {
    crane = @bunker.rail.crane(side)
    order = crane.order else continue
    if crane.condition is :working and @bunker.now - order.sent_at > @bunker.plant.order_timeout_s {
      @bunker.rail.mark_crane_overdue(side)
      alarms.push(:crane_alarm(order))
    }
  }

  for tip in @bunker.rail.mark_doors_overdue(@bunker.now - @bunker.plant.tipping_timeout_s) {
    alarms.push(:door_alarm(tip))
  }

  alarms
}

fn Controller.start_next(edit self) -> Command? {
  // No grab is taken for mixing while any hopper is below its minimum, or may be.
  claim if result is some(:crane(order)) and order.move.is_mixing() {
    every hopper in @bunker.hoppers {
      hopper.level_kg is some(level) and level >= hopper.plan.min_kg
    }
  }

  // What's sent out is what the rail has on record, so the rail's claims cover it.
  claim if result is some(:crane(order)) { @bunker.rail.crane(order.crane).order == order }
  claim if result is some(:tip(tip)) { @bunker.rail.tipping.has(tip) }

  // A door goes to the truck at the head of the queue, and only if its load fits beneath.
  claim if result is some(:tip(tip)) {
    (old @bunker).gate.queue.first() == tip.truck
      and @bunker.pit.pile(Cell { column: tip.door, row: 1 }).kg + tip.truck.load.kg
        <= @bunker.plant.pile_kg
  }

  match try planner.next_step(@bunker) {
    :send(job) => {
      @last_order += 1
      order = Order {
        id: @last_order,
        crane: job.crane,
        move: job.move,
        stretch: job.stretch,
        sent_at: @bunker.now,
      }

      @bunker.rail.send(order)
      :crane(order)
    }
    :open(door) => {
      tip = Tipping { truck: @bunker.gate.release(0, @bunker.now), door, since: @bunker.now }
      @bunker.rail.open_door(tip)
      :tip(tip)
    }
  }
}
