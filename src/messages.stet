// What the worker tells the plant. Each message is a line of JSON, whose "type" names its case.
import json { Json }
import ./controller { Command }
import ./orders { Order, Side, Stretch }
import ./report { Report }

pub type Message =
  | grab(CraneOrder)
  | drop(CraneOrder)
  | feed(CraneOrder)
  | park(CraneOrder)
  | tip(DoorOrder)
  | crane_overdue(LateCrane)
  | truck_overdue(DoorOrder)
  | refused(RefusedLine)
  | report(Report)

pub Message is Json { tag = :member("type") }

// A grab has all of the optional fields, and a drop has a row.
pub data CraneOrder {
  order: Int,
  crane: Side,
  column: Int,
  row: Int? = none,
  kg: Int? = none,
  purpose: Text? = none,
  rail: Stretch,
}

pub data DoorOrder { truck: Text, door: Int }
pub data LateCrane { order: Int, crane: Side }
pub data RefusedLine { line: Int, reason: Text }

pub fn Message.of(command: Command) -> Message {
  // The plant is sent the same crane, column, stretch and door that the rail has on record.
  claim if result is :grab(sent) | :drop(sent) | :feed(sent) | :park(sent) {
    command is :crane(order)
      and sent.crane == order.crane
      and sent.column == order.move.column()
      and sent.rail == order.stretch
  }

  claim if result is :tip(sent) {
    command is :tip(tip) and sent.truck == tip.truck.name and sent.door == tip.door
  }

  match command {
    :crane(order) => crane_message(order)
    :tip(tip) => :tip(DoorOrder { truck: tip.truck.name, door: tip.door })
    :crane_alarm(order) => :crane_overdue(LateCrane { order: order.id, crane: order.crane })
    :door_alarm(tip) => :truck_overdue(DoorOrder { truck: tip.truck.name, door: tip.door })
  }
}

fn crane_message(order: Order) -> Message {
  sent = CraneOrder {
    order: order.id,
    crane: order.crane,
    column: order.move.column(),
    rail: order.stretch,
  }

  match order.move {
    :grab(cell, kg, purpose) => {
      name = match purpose {
        :clear => "clear"
        :mix => "mix"
        :feed(_) => "feed"
      }

      :grab(CraneOrder { ..sent, row: cell.row, kg, purpose: name })
    }
    :drop(cell) => :drop(CraneOrder { ..sent, row: cell.row })
    :feed(_) => :feed(sent)
    :park(_) => :park(sent)
  }
}
