// Generated plants and trucks, for simulation.tests.
import ./events { Arrival }
import ./plant { Column, HopperPlan, Plant, Stock }
import ./samples { small_plant }
import ./site { Delivery, Percent }
import ./waste { Heat, Load, Weight }

pub type Place = Int where 1 <= it <= 5
pub type Places = List<Place> where 1 <= it.size <= 3
pub type TruckKg = Int where 0 <= it <= 9000
pub type Rush = List<(u8, TruckKg, Heat)> where it.size <= 6

// Five columns, so that doors, hoppers and cranes are always in each other's way.
pub fn cramped_plant(doors: Places, hoppers: Places) -> Plant {
  plans = Set.of(hoppers).keys().map(column => HopperPlan { column, min_kg: 2000, max_kg: 6000 })
  Plant {
    ..small_plant(),
    columns: 5,
    rows: 2,
    pile_kg: 9000,
    doors: Set.of(doors).keys().map(door => Column(door)),
    hoppers: plans,
  }
}

pub fn deliveries_of(trucks: [(u8, Weight, Heat)]) -> List<Delivery> {
  List.filled_by(trucks.size, at => {
    (time, kg, heat) = trucks[at]
    Delivery { at_s: 10 * Int(time), arrival: Arrival { truck: "T{at}", kg, heat } }
  })
}

// The other sizes are drawn as shares of a grab or of a pile. That makes tight fits common, and
// keeps the number of grabs in a run small however large they are.
pub type GrabKg = Int where 1 <= it <= 10_000_000
pub type Share = Int where 0 <= it <= 200
pub type Columns = Int where 1 <= it <= 5
pub type Rows = Int where 2 <= it <= 3

// The site's cranes, trucks and sensors outlast the shorter ones, and so become overdue.
pub type ShortTimeout = Int where 1 <= it <= 300

// `spare` is the hopper's room beyond the one grab that it has to have above its minimum.
pub data HopperSize { place: Place, minimum: Share, spare: Share }

pub type HopperSizes = List<HopperSize> where 1 <= it.size <= 3

// Each layer is up to half of a full pile, but with `is_full` the upper one takes all that's left.
pub data PileShape { layers: [(Percent, Heat); 2], is_full: Bool }

pub data Shape {
  columns: Columns,
  rows: Rows,
  grab_kg: GrabKg,
  pile_spare: Share,
  doors: Places,
  hoppers: HopperSizes,
  piles: [PileShape; 15],
  target_heat: Heat,
  heat_tolerance: Heat,
  order_timeout_s: ShortTimeout,
  tipping_timeout_s: ShortTimeout,
  level_timeout_s: ShortTimeout,
}

pub fn Shape.column(self, place: Place) -> Column { (place - 1) % @columns + 1 }

pub fn Shape.plant(self) -> Plant {
  pile_kg = @grab_kg + @grab_kg * @pile_spare / 100
  hoppers = Map.of(@hoppers, size => {
    min_kg = @grab_kg * size.minimum / 100
    max_kg = min_kg + @grab_kg + @grab_kg * size.spare / 100
    (@column(size.place), HopperPlan { column: @column(size.place), min_kg, max_kg })
  })

  stock = List.filled_by(@columns * @rows, at => {
    [(lower, lower_heat), (upper, upper_heat)] = @piles[at].layers
    lower_kg = pile_kg * lower / 200
    upper_kg = if @piles[at].is_full { pile_kg - lower_kg } else { pile_kg * upper / 200 }
    Stock {
      column: at / @rows + 1,
      row: at % @rows + 1,
      layers: [Load { kg: lower_kg, heat: lower_heat }, Load { kg: upper_kg, heat: upper_heat }],
    }
  })

  Plant {
    columns: @columns,
    rows: @rows,
    pile_kg,
    grab_kg: @grab_kg,
    doors: Set.of(@doors.map(door => @column(door))).keys(),
    hoppers: hoppers.values(),
    target_heat: @target_heat,
    heat_tolerance: @heat_tolerance,
    order_timeout_s: @order_timeout_s,
    tipping_timeout_s: @tipping_timeout_s,
    level_timeout_s: @level_timeout_s,
    stock,
  }
}

pub type Convoy = List<(u8, Percent, Heat)> where it.size <= 4

pub fn convoy_deliveries(convoy: Convoy, plant: Plant) -> List<Delivery> {
  deliveries_of(
    convoy.map(((time, percent, heat)) => (time, Weight(plant.pile_kg * percent / 100), heat))
  )
}
