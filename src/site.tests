import ./messages { DoorOrder }
import ./orders { Stretch }
import ./samples { good, pile, small_plant }

const calm = Conditions { burn_kg_per_hour: 1800, light_percent: 0, stall_percent: 0, seed: 1 }

const grab_at_3: Message =
  :grab(CraneOrder { order: 1, crane: :west, column: 3, row: 2, kg: 2000, rail: Stretch.at(3) })

fn site_with(conditions: Conditions, deliveries: [Delivery] = []) -> Site {
  Site.new(small_plant([pile(3, 2, 2000, good)]), deliveries, conditions)
}

fn Site.next_event(edit self) -> Event {
  loop {
    if @step().first_where(event => event is not :level(_)) is some(event) { return event }
  }
}

test "a crane travels and grabs, while the furnaces burn" {
  var site = site_with(calm)
  site.obey(grab_at_3)
  expect site.next_event() == :grabbed(Weighing { order: 1, kg: 2000 })
  expect site.now == 42 and site.cranes[0].column == 3 and site.hopper_kg.get(2) == 11_979
}

test "a crane can come back light, or stall and recover" {
  var site = site_with(Conditions { ..calm, light_percent: 100 })
  site.obey(grab_at_3)
  expect site.next_event() is :grabbed(weighing) and weighing.kg <= 1400

  site = site_with(Conditions { ..calm, stall_percent: 100 })
  site.obey(grab_at_3)
  expect site.next_event() is :stalled(_) and site.cranes[0].held_kg == 0
  expect site.next_event() == :recovered(CraneName { crane: :west })
}

test "a truck arrives on time, and tips for three minutes" {
  arrival = Arrival { truck: "A", kg: 7000, heat: good }
  var site = site_with(calm, [Delivery { at_s: 60, arrival }])
  expect site.next_event() == :arrived(arrival) and site.now == 60
  site.obey(:tip(DoorOrder { truck: "A", door: 4 }))
  expect site.next_event() == :tipped(TruckName { truck: "A" }) and site.now == 240
  expect site.pile_kg.get(Cell { column: 4, row: 1 }) == 7000
}
