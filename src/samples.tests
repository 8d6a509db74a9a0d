// The plants and piles that the tests share.
import ./locks { Part }
import ./plant { Column, HopperPlan, Plant, Row, Stock }
import ./waste { Heat, Load }

pub const wet: Heat = 6000
pub const good: Heat = 10_000
pub const dry: Heat = 14_000

pub fn pile(column: Column, row: Row, kg: Size, heat: Heat) -> Stock {
  Stock { column, row, layers: [Load { kg, heat }] }
}

// Each layer is a weight and a heat value, from the floor up.
pub fn layered(column: Column, row: Row, layers: [(Size, Heat)]) -> Stock {
  Stock { column, row, layers: layers.map(((kg, heat)) => Load { kg, heat }) }
}

// A wet pile beside a dry one, which the worker will mix.
pub const unmixed = [pile(2, 2, 3000, 5000), pile(3, 2, 3000, dry)]

// Eight columns, with hoppers at 2 and 7 and doors at 4 and 5.
pub fn small_plant(stock: [Stock] = []) -> Plant {
  Plant {
    columns: 8,
    rows: 3,
    pile_kg: 20_000,
    grab_kg: 3000,
    doors: [4, 5],
    hoppers: [
      HopperPlan { column: 2, min_kg: 5000, max_kg: 12_000 },
      HopperPlan { column: 7, min_kg: 5000, max_kg: 12_000 },
    ],
    target_heat: good,
    heat_tolerance: 1000,
    stock,
  }
}

// Four columns and two rows, with a hopper at column 1 and a door at 2.
pub fn one_door_plant(stock: [Stock]) -> Plant {
  hoppers: List<HopperPlan> = [HopperPlan { column: 1, min_kg: 6000, max_kg: 12_000 }]
  Plant { ..small_plant(stock), columns: 4, rows: 2, grab_kg: 4000, doors: [2], hoppers }
}

// As `one_door_plant`, with another hopper at column 4.
pub fn two_hopper_plant(stock: [Stock]) -> Plant {
  layout = one_door_plant(stock)
  Plant { ..layout, hoppers: layout.hoppers + [HopperPlan { ..layout.hoppers[0], column: 4 }] }
}

// As `one_door_plant`, with another door at column 3, and no stock.
pub fn two_door_plant() -> Plant { Plant { ..one_door_plant([]), doors: [2, 3] } }

// Twelve columns and four rows, with hoppers at 2 and 11, as in examples/plant.json.
pub fn wide_plant(stock: [Stock]) -> Plant {
  Plant {
    ..small_plant(stock),
    columns: 12,
    rows: 4,
    pile_kg: 30_000,
    grab_kg: 4000,
    doors: [4, 6, 7, 9],
    hoppers: [2, 11].map(column => HopperPlan { column, min_kg: 6000, max_kg: 18_000 }),
  }
}

pub fn with_locks(plant: Plant, parts: [Part]) -> Plant {
  Plant { ..plant, locked: parts.map(part => part.name()) }
}
