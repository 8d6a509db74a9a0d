import random
import ./plant { Plant, Stock }
import ./samples { good, pile, small_plant }
import ./vain_grabs { PutBack }

const columns = 16

// A pit that may be sparse or crowded, with piles that are often full or less than a grab, and
// heats that often tie. Some of its piles are resting, or have had their own load back.
fn draw_bunker(edit rng: random.Rng) -> Bunker {
  percent_stocked = rng.between(5, 60)
  heat_step = [1, 100, 400][rng.below(3)]
  heat_steps = [1500, 3000, 9000][rng.below(3)] / heat_step
  var stock = List<Stock>()
  for column in 1..=columns {
    for row in 1..=4 {
      if rng.below(100) >= percent_stocked { continue }
      kg = [1, rng.between(1, 3000), 17_000, 17_001, 19_000, 20_000, 20_000][rng.below(7)]
      stock.push(pile(column, row, kg, good + heat_step * rng.between(-heat_steps, heat_steps)))
    }
  }

  var bunker = Bunker.new(Plant { ..small_plant(stock), columns, rows: 4 })
  for it in stock {
    cell = Cell { column: it.column, row: it.row }
    if rng.below(10) == 0 { bunker.rests.until[cell] = 120 }
    if rng.below(10) == 0 {
      bunker.vain_grabs.piles[cell] = PutBack { kg_since: it.layers[0].kg }
    }
  }

  bunker
}

// Whether a grab from one pile fits on the other, which is on the far side of the target, and gets
// nearer to it there by more than 100 kJ/kg for each column that it's carried.
fn is_worth_mixing(bunker: Bunker, from: Cell, to: Cell) -> Bool {
  load = bunker.pit.pile(from).top(3000)
  beneath = bunker.pit.pile(to).top(3000)
  gain = (load.heat - good).abs() - (blend(beneath, load).heat - good).abs()
  (load.heat - good).sign() == -(beneath.heat - good).sign()
    and bunker.pit.pile(to).kg + load.kg <= 20_000
    and gain > 100 * (from.column - to.column).abs()
}

test "of all the piles that can be mixed, the one that's furthest off target is" (seed: u32) {
  var rng = random.new(seed)
  for _ in 0..20 {
    bunker = draw_bunker(edit rng)
    reach = Stretch { from: 0, to: rng.between(columns / 2, columns) }
    storage = bunker.pit.cells.filter(cell => {
      cell.row > 1 and cell.column <= reach.to and bunker.pit.pile(cell).kg > 0
    })

    // On a tie, a wet pile comes first, and then the first in the pit.
    furthest = storage
      .filter(cell => (bunker.pit.pile(cell).top(3000).heat - good).abs() > 1000)
      .filter(cell => not bunker.rests.until.has(cell) and not bunker.vain_grabs.piles.has(cell))
      .filter(cell => storage.any(partner => is_worth_mixing(bunker, cell, partner)))
      .min_by(cell => {
        heat = bunker.pit.pile(cell).top(3000).heat
        (-(heat - good).abs(), heat)
      })

    if mix(bunker, :west, reach) is some(job) {
      expect job.move is :grab(cell, _, :mix) and cell == furthest
      expect storage.any(partner => {
        job.stretch.has(partner.column)
          and furthest is some(cell)
          and is_worth_mixing(bunker, cell, partner)
      })
    } else {
      expect furthest is none
    }
  }
}
