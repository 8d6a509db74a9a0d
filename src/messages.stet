// What the worker tells the plant. Each message is a line of JSON, whose "type" names its case.
import json { Json }
import ./controller { Command }
import ./ledger { named }
import ./locks { PartName }
import ./orders { Order, Purpose, Side, Stretch }
import ./report { Report }

pub type Message =
  | grab(CraneOrder)
  | drop(CraneOrder)
  | feed(CraneOrder)
  | park(CraneOrder)
  | tip(DoorOrder)
  | crane_overdue(LateCrane)
  | truck_overdue(DoorOrder)
  | hopper_overdue(SilentHopper)
  | safe(PartName)
  | refused(RefusedLine)
  | report(Report)

pub Message is Json { tag = :member("type") }

// A grab has all of the optional fields, and a drop has a row.
pub data CraneOrder {
  order: Int,
  crane: Side,
  column: Int,
  row: Int? = none,
  kg: Int? = none,
  purpose: Text? = none,
  rail: Stretch,
}

pub data DoorOrder { truck: Text, door: Int }
pub data LateCrane { order: Int, crane: Side }
pub data SilentHopper { hopper: Int }
pub data RefusedLine { line: Int, reason: Text }

// Whether the message is of the command's kind, and has every field right.
pub spec fn Message.says(self, command: Command) -> Bool {
  match command {
    :crane(order) => match order.move {
      :grab(cell, kg, purpose) => self is :grab(sent)
        and is_for(sent, order, cell.column)
        and sent.row == cell.row
        and sent.kg == kg
        and sent.purpose is some(name)
        and names(name, purpose)
      :drop(cell) => self is :drop(sent)
        and is_for(sent, order, cell.column)
        and sent.row == cell.row
        and sent.kg is none
        and sent.purpose is none
      :feed(hopper) => self is :feed(sent) and is_for(sent, order, hopper) and is_bare(sent)
      :park(column) => self is :park(sent) and is_for(sent, order, column) and is_bare(sent)
    }
    :tip(tip) => self is :tip(sent) and sent.truck == tip.truck.name and sent.door == tip.door
    :crane_alarm(order) =>
      self is :crane_overdue(sent) and sent.order == order.id and sent.crane == order.crane
    :door_alarm(tip) =>
      self is :truck_overdue(sent) and sent.truck == tip.truck.name and sent.door == tip.door
    :hopper_alarm(hopper) => self is :hopper_overdue(sent) and sent.hopper == hopper
    :safe(part) => self is :safe(name) and named(name) == part
  }
}

spec fn is_for(sent: CraneOrder, order: Order, column: Int) -> Bool {
  sent.order == order.id
    and sent.crane == order.crane
    and sent.column == column
    and sent.rail == order.stretch
}

spec fn is_bare(sent: CraneOrder) -> Bool {
  sent.row is none and sent.kg is none and sent.purpose is none
}

spec fn names(name: Str, purpose: Purpose) -> Bool {
  match purpose {
    :clear => name == "clear"
    :mix => name == "mix"
    :feed(_) => name == "feed"
  }
}

pub fn Message.of(command: Command) -> Message {
  claim result.says(command)

  match command {
    :crane(order) => crane_message(order)
    :tip(tip) => :tip(DoorOrder { truck: tip.truck.name, door: tip.door })
    :crane_alarm(order) => :crane_overdue(LateCrane { order: order.id, crane: order.crane })
    :door_alarm(tip) => :truck_overdue(DoorOrder { truck: tip.truck.name, door: tip.door })
    :hopper_alarm(hopper) => :hopper_overdue(SilentHopper { hopper })
    :safe(part) => :safe(part.name())
  }
}

fn crane_message(order: Order) -> Message {
  sent = CraneOrder {
    order: order.id,
    crane: order.crane,
    column: order.move.column(),
    rail: order.stretch,
  }

  match order.move {
    :grab(cell, kg, purpose) => {
      name = match purpose {
        :clear => "clear"
        :mix => "mix"
        :feed(_) => "feed"
      }

      :grab(CraneOrder { ..sent, row: cell.row, kg, purpose: name })
    }
    :drop(cell) => :drop(CraneOrder { ..sent, row: cell.row })
    :feed(_) => :feed(sent)
    :park(_) => :park(sent)
  }
}
