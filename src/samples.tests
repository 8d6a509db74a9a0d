// A small bunker for the tests.
import ./plant { Column, HopperPlan, Plant, Row, Stock }
import ./waste { Heat, Load }

pub const wet: Heat = 6000
pub const good: Heat = 10_000
pub const dry: Heat = 14_000

pub fn pile(column: Column, row: Row, kg: Size, heat: Heat) -> Stock {
  Stock { column, row, layers: [Load { kg, heat }] }
}

// Eight columns, with hoppers at 2 and 7 and doors at 4 and 5.
pub fn small_plant(stock: [Stock] = []) -> Plant {
  Plant {
    columns: 8,
    rows: 3,
    pile_kg: 20_000,
    grab_kg: 3000,
    doors: [4, 5],
    hoppers: [
      HopperPlan { column: 2, min_kg: 5000, max_kg: 12_000 },
      HopperPlan { column: 7, min_kg: 5000, max_kg: 12_000 },
    ],
    target_heat: good,
    heat_tolerance: 1000,
    stock,
  }
}
