// Short ways to write events, for any test that imports ./events.
import ./locks { Part }
import ./orders { Order }
import ./samples { wet }

pub fn arrived(truck: Str, kg: Weight, heat: Heat = wet) -> Event {
  :arrived(Arrival { truck, kg, heat })
}

pub fn tipped(truck: Str) -> Event { :tipped(TruckName { truck }) }

pub fn left(truck: Str, door: Int? = none) -> Event { :left(Departure { truck, door }) }

pub fn recovered(crane: Side) -> Event { :recovered(CraneName { crane }) }

pub fn level(hopper: Int, kg: Weight) -> Event { :level(Level { hopper, kg }) }

pub fn survey(column: Int, row: Int, kg: SurveyKg) -> Event {
  :surveyed(Survey { column, row, kg })
}

pub fn request(column: Int, row: Int) -> Event { :mix(PileName { column, row }) }

pub fn lock(part: Part) -> Event { :lock(part.name()) }

pub fn unlock(part: Part) -> Event { :unlock(part.name()) }

// What a crane says once it has carried out the order. `weigh` is given the kilograms that a grab
// was ordered to take, and returns what it took.
pub fn answer(order: Order, weigh: fn(Int) -> Int) -> Event {
  :grab(_, kg, _) = order.move else return :done(OrderId { order: order.id })
  :grabbed(Weighing { order: order.id, kg: weigh(kg) })
}
