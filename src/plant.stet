// What the plant file says: the bunker's shape, its limits, and how things stand at the start.
//
// Columns run along the rail from 1, west to east, and a door or a hopper is known by its column.
// Rows run across the pit from 1, which is the trench beneath the doors.
import json { Json }
import ./events { Refusal }
import ./locks { Part, PartName }
import ./waste { Heat, Load, Weight }

// A cell is about as wide as a crane, so these are far beyond any real bunker.
pub type Column = Int where 1 <= it <= 200
pub type Row = Int where 1 <= it <= 50

// This stops well short of the largest Weight, so that an overfull hopper can still be read.
pub type Capacity = Int where 1 <= it <= 100_000_000
pub type Timeout = Int where 1 <= it <= 86_400

pub data Cell { column: Column, row: Row }

pub fn Cell.is_in_trench(self) -> Bool { @row == 1 }

pub data HopperPlan { column: Column, min_kg: Weight, max_kg: Capacity }

// A pile's layers are listed from the floor up.
pub data Stock { column: Column, row: Row, layers: List<Load> }

pub data Plant {
  columns: Column,
  rows: Row,
  pile_kg: Capacity,
  grab_kg: Capacity,
  doors: List<Column>,
  hoppers: List<HopperPlan>,
  target_heat: Heat,
  heat_tolerance: Heat,
  order_timeout_s: Timeout = 300,
  tipping_timeout_s: Timeout = 900,
  level_timeout_s: Timeout = 300,
  stock: List<Stock> = [],
  locked: List<PartName> = [],
}

pub Plant is Json

pub table Flaw   | message: LogLine {
  no_storage     | "the pit needs a row for storage behind the trench"
  grab_too_large | "grab_kg is more than pile_kg"
  bad_doors      | "there has to be a door, and each needs its own column of the pit"
  bad_hoppers    | "there has to be a hopper, and each needs its own column of the pit"
  small_hopper   | "a hopper needs room for a full grab between min_kg and max_kg"
  bad_stock      | "each pile in stock needs its own cell of the pit"
  pile_too_heavy | "a pile in stock weighs more than pile_kg"
}

pub fn Plant.parse(source: [u8]) -> Plant {
  plant = json.decode_strict<Plant>(source)
  if plant.flaw() is some(flaw) { fail flaw }

  // An entry is refused as its `lock` would be.
  var locked = Set<Part>()
  for name in plant.locked {
    if not locked.add(plant.part_named(name)) { fail Refusal.already_locked }
  }

  plant
}

fn Plant.flaw(self) -> Flaw? {
  if @rows < 2 { return :no_storage }
  if @grab_kg > @pile_kg { return :grab_too_large }
  if not @are_own_columns(@doors) { return :bad_doors }
  if not @are_own_columns(@hoppers.map(hopper => hopper.column)) { return :bad_hoppers }
  if @hoppers.any(hopper => hopper.max_kg - hopper.min_kg < @grab_kg) { return :small_hopper }

  var stocked = Set<Cell>()
  for pile in @stock {
    if pile.column > @columns or pile.row > @rows { return :bad_stock }
    if not stocked.add(Cell { column: pile.column, row: pile.row }) { return :bad_stock }
    if pile.layers.sum(layer => i128(layer.kg)) > @pile_kg { return :pile_too_heavy }
  }

  none
}

fn Plant.are_own_columns(self, columns: [Column]) -> Bool {
  not columns.is_empty()
    and columns.all(column => column <= @columns)
    and Set.of(columns).size == columns.size
}

pub fn Plant.cell_at(self, column: Int, row: Int) -> Cell {
  if not (1 <= column <= @columns and 1 <= row <= @rows) { fail Refusal.unknown_pile }
  Cell { column, row }
}

pub fn Plant.part_named(self, name: PartName) -> Part {
  part = name.part()
  match part {
    :hopper(column) => if not @hoppers.any(it => it.column == column) {
      fail Refusal.unknown_hopper
    }
    :door(column) => if not @doors.any(door => door == column) { fail Refusal.unknown_door }
    :crane(_) => {}
  }

  part
}

// How far a heat value is from what the furnaces want.
pub fn Plant.heat_error(self, heat: Heat) -> Int { (heat - @target_heat).abs() }

pub fn Plant.is_on_target(self, heat: Heat) -> Bool { @heat_error(heat) <= @heat_tolerance }
