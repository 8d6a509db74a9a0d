import ./samples { dry, good, pile, small_plant, wet }

const corner = Cell { column: 1, row: 1 }
const beside = Cell { column: 1, row: 2 }
const far = Cell { column: 8, row: 3 }

test "waste goes from a truck through the pit to a furnace" {
  var pit = Pit.new(small_plant([pile(8, 3, 3000, dry)]))
  pit.receive(corner, Load { kg: 5000, heat: wet })
  pit.grab(:west, corner, 3000)
  expect pit.held(:west) == Load { kg: 3000, heat: wet } and pit.held(:east).kg == 0

  pit.drop(:west, far, 3000)
  pit.grab(:east, far, 2500)
  expect pit.feed(:east) == Load { kg: 2500, heat: good }
  expect pit.pile(corner).kg == 2000 and pit.pile(far).kg == 3500
  expect pit.received_kg == 8000 and pit.fed_kg == 2500 and pit.left_kg() == 5500
}

test "a grab that outweighs its pile takes the rest from the nearest ones" {
  stock = [pile(1, 1, 1000, wet), pile(1, 2, 1000, dry), pile(8, 3, 1000, good)]
  var pit = Pit.new(small_plant(stock))
  pit.grab(:west, corner, 2100)
  expect pit.held(:west) == Load { kg: 2100, heat: good }
  expect pit.pile(corner).kg == 0 and pit.pile(beside).kg == 0 and pit.pile(far).kg == 900
}

test "each cell has a pile of its own" {
  var pit = Pit.new(small_plant())
  cells = copy pit.cells
  for at, cell in cells { pit.receive(cell, Load { kg: at + 1, heat: good }) }
  expect cells.size == 24
  for at, pile in pit.piles { expect pile.kg == at + 1 }
}
