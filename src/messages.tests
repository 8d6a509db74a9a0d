import ./orders { Move }
import ./plant { Cell }
import ./trucks { Tipping, Truck }
import ./waste

const cell = Cell { column: 3, row: 2 }

fn order(move: Move) -> Order {
  Order { id: 7, crane: :west, move, stretch: Stretch { from: 1, to: 3 }, sent_at: 0 }
}

fn line(command: Command) -> Text { json.encode(Message.of(command)) }

test "each crane order as a line" {
  expect line(:crane(order(:grab(cell, 3000, :feed(2)))))
    == `{"type":"grab","order":7,"crane":"west","column":3,"row":2,"kg":3000,"purpose":"feed",`
      + `"rail":{"from":1,"to":3}}`
  expect line(:crane(order(:drop(cell))))
    == `{"type":"drop","order":7,"crane":"west","column":3,"row":2,"rail":{"from":1,"to":3}}`
  expect line(:crane(order(:feed(2))))
    == `{"type":"feed","order":7,"crane":"west","column":2,"rail":{"from":1,"to":3}}`
  expect line(:crane(order(:park(1))))
    == `{"type":"park","order":7,"crane":"west","column":1,"rail":{"from":1,"to":3}}`
}

test "a grab's purpose as a word" {
  expect line(:crane(order(:grab(cell, 1, :clear)))).contains(`"purpose":"clear"`)
  expect line(:crane(order(:grab(cell, 1, :mix)))).contains(`"purpose":"mix"`)
}

test "doors and alarms as lines" {
  tip = Tipping {
    truck: Truck { name: "A", load: waste.nothing, arrived_at: 0 },
    door: 4,
    since: 0,
  }

  expect line(:tip(tip)) == `{"type":"tip","truck":"A","door":4}`
  expect line(:door_alarm(tip)) == `{"type":"truck_overdue","truck":"A","door":4}`
  expect line(:crane_alarm(order(:feed(2)))) == `{"type":"crane_overdue","order":7,"crane":"west"}`
  expect line(:hopper_alarm(2)) == `{"type":"hopper_overdue","hopper":2}`
}

test "each safe as a line" {
  expect line(:safe(:hopper(2))) == `{"type":"safe","hopper":2}`
  expect line(:safe(:door(4))) == `{"type":"safe","door":4}`
  expect line(:safe(:crane(:east))) == `{"type":"safe","crane":"east"}`
}
