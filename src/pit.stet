// Where every kilogram is: in a pile, in a grab or fed to a furnace.
import ./orders { Side }
import ./plant { Cell, Plant, Row }
import ./waste { Heat, Load, Pile, blend }

// `cells` and `piles` go together, a column at a time.
pub type Pit {
  rows: Row,
  pub readonly cells: List<Cell>,
  pub readonly piles: List<Pile>,
  pub readonly west_grab: Load = waste.nothing,
  pub readonly east_grab: Load = waste.nothing,
  pub readonly received_kg: Size = 0,
  // The part of `received_kg` that no truck or opening stock accounts for. A loss is negative.
  pub readonly corrected_kg: Int = 0,
  pub readonly fed_kg: Size = 0,
}
  // Kilograms received equal kilograms fed, held in grabs and left in the pit.
  claim @received_kg == @fed_kg + @west_grab.kg + @east_grab.kg + @piles.sum(pile => pile.kg)
  claim @cells.size == @piles.size
  claim every at, cell in @cells { cell.column == at / @rows + 1 and cell.row == at % @rows + 1 }

// Whether the cell's pile has gained `kg`, and no other has changed.
pub spec fn gains(before: Pit, after: Pit, cell: Cell, kg: Int) -> Bool {
  after.cells == before.cells and every at, here in before.cells {
    after.piles[at].kg == before.piles[at].kg + if here == cell { kg } else { 0 }
  }
}

// Whether `kg` has come from the cell's pile, and only what that lacked from any other.
pub spec fn gives(before: Pit, after: Pit, cell: Cell, kg: Int) -> Bool {
  gains(before, after, cell, -kg)
    or after.cells == before.cells and every at, here in before.cells {
      after.piles[at].kg <= before.piles[at].kg
        and if here == cell { before.piles[at].kg < kg and after.piles[at].kg == 0 }
    }
}

pub fn Pit.new(plant: Plant) -> Pit {
  claim result.received_kg == plant.stock.sum(stock => stock.layers.sum(layer => layer.kg))
  claim result.fed_kg == 0 and result.west_grab.kg == 0 and result.east_grab.kg == 0
  claim result.corrected_kg == 0

  cells = List.filled_by(plant.columns * plant.rows, at => Cell {
    column: at / plant.rows + 1,
    row: at % plant.rows + 1,
  })

  var pit = Pit { rows: plant.rows, cells, piles: cells.map(_ => Pile.new()) }
  for stock in plant.stock {
    spec before_kg = pit.received_kg
    for at, layer in stock.layers {
      invariant pit.received_kg == before_kg + stock.layers[..at].sum(it => it.kg)

      pit.receive(Cell { column: stock.column, row: stock.row }, layer)
    }
  }

  pit
}

fn index_of(cell: Cell, rows: Row) -> Int {
  require cell.row <= rows
  claim every at: Size {
    (at == result) == (cell.column == at / rows + 1 and cell.row == at % rows + 1)
  }

  (cell.column - 1) * rows + cell.row - 1
}

pub fn Pit.pile(self, cell: Cell) -> read Pile {
  claim any at, here in @cells { here == cell and result == @piles[at] }
  claim every at, here in @cells {
    if here == cell { result == @piles[at] }
  }

  @piles[index_of(cell, @rows)]
}

pub fn Pit.held(self, side: Side) -> Load {
  if side is :west { @west_grab } else { @east_grab }
}

pub fn Pit.left_kg(self) -> Int { @piles.sum(pile => pile.kg) }

pub fn Pit.receive(edit self, cell: Cell, load: Load) {
  claim @received_kg == old @received_kg + load.kg and @fed_kg == old @fed_kg
  claim gains(old self, self, cell, load.kg)

  @piles[index_of(cell, @rows)].add(load)
  @received_kg += load.kg
}

// Books a survey, which found that the cell's pile weighs `kg`.
pub fn Pit.survey(edit self, cell: Cell, kg: Size, heat_if_bare: Heat) {
  claim every at, here in @cells {
    if here == cell { @piles[at].kg == kg }
  }

  claim gains(old self, self, cell, @corrected_kg - old @corrected_kg)
  claim @received_kg - @corrected_kg == old @received_kg - old @corrected_kg
  claim @fed_kg == old @fed_kg

  edit pile = @piles[index_of(cell, @rows)]
  gain_kg = kg - pile.kg
  pile.correct(kg, heat_if_bare)
  @received_kg += gain_kg
  @corrected_kg += gain_kg
}

// Books a grab that weighed `kg`. Waste slides, so if that's more than the pile had, the rest comes
// from the nearest piles.
pub fn Pit.grab(edit self, side: Side, cell: Cell, kg: Size) {
  require kg <= @left_kg()
  claim @held(side).kg == (old self).held(side).kg + kg
  claim @held(side.other()) == (old self).held(side.other())
  claim gives(old self, self, cell, kg)
  claim @received_kg == old @received_kg and @fed_kg == old @fed_kg

  var load = @piles[index_of(cell, @rows)].lift(kg)
  spec first = @piles
  spec first_kg = load.kg
  while load.kg < kg {
    invariant @piles.size == first.size and every at, pile in @piles { pile.kg <= first[at].kg }
    invariant if first_kg == kg { @piles == first and load.kg == kg }
    invariant @piles.sum(pile => pile.kg) + load.kg == (old @piles).sum(pile => pile.kg)

    nearest = nearest_waste(@cells, @piles, cell) else panic("the pit holds all that was grabbed")
    load = blend(load, @piles[nearest].lift(kg - load.kg))
  }

  edit grab = if side is :west { @west_grab } else { @east_grab }
  grab = blend(grab, load)
}

// Books the part of a grab that the pit's books lacked. It has the heat of the rest of the load.
pub fn Pit.add_surplus(edit self, side: Side, kg: Size, heat_if_empty: Heat) {
  claim @held(side).kg == (old self).held(side).kg + kg
  claim @held(side.other()) == (old self).held(side.other())
  claim @received_kg == old @received_kg + kg and @corrected_kg == old @corrected_kg + kg

  edit grab = if side is :west { @west_grab } else { @east_grab }
  grab = Load { kg: grab.kg + kg, heat: if grab.kg > 0 { grab.heat } else { heat_if_empty } }
  @received_kg += kg
  @corrected_kg += kg
}

fn nearest_waste(cells: [Cell], piles: [Pile], to: Cell) -> Int? {
  List
    .filled_by(piles.size, at => at)
    .filter(at => piles[at].kg > 0)
    .min_by(at => (cells[at].column - to.column).abs() + (cells[at].row - to.row).abs())
}

// Scatters what the crane holds, which blends it with the pile's top `depth_kg`.
pub fn Pit.drop(edit self, side: Side, cell: Cell, depth_kg: Size) {
  claim @held(side).kg == 0
  claim gains(old self, self, cell, (old self).held(side).kg)
  claim @received_kg == old @received_kg and @fed_kg == old @fed_kg

  edit grab = if side is :west { @west_grab } else { @east_grab }
  load = replace(edit grab, waste.nothing)
  @piles[index_of(cell, @rows)].scatter(load, depth_kg)
}

// Books what the crane holds as fed, and returns it.
pub fn Pit.feed(edit self, side: Side) -> Load {
  claim result == (old self).held(side) and @held(side).kg == 0
  claim @received_kg == old @received_kg and @fed_kg == old @fed_kg + result.kg

  edit grab = if side is :west { @west_grab } else { @east_grab }
  load = replace(edit grab, waste.nothing)
  @fed_kg += load.kg
  load
}
