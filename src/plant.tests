import ./samples { good, pile, small_plant }

fn reread(plant: Plant) -> Plant { Plant.parse(json.encode(plant)) }

test "a plant file reads back" {
  plant = small_plant([pile(8, 3, 20_000, good)])
  expect reread(plant) == plant
}

test "a plant that can't be worked is refused" {
  plant = small_plant()
  expect reread(Plant { ..plant, rows: 1 }) fails Flaw.no_storage
  expect reread(Plant { ..plant, pile_kg: 2999 }) fails Flaw.grab_too_large
  expect reread(Plant { ..plant, doors: [] }) fails Flaw.bad_doors
  expect reread(Plant { ..plant, doors: [4, 4] }) fails Flaw.bad_doors
  expect reread(Plant { ..plant, doors: [9] }) fails Flaw.bad_doors
  expect reread(Plant { ..plant, columns: 6 }) fails Flaw.bad_hoppers
  expect reread(Plant { ..plant, grab_kg: 7001 }) fails Flaw.small_hopper
}

test "stock has to fit the pit" {
  expect reread(small_plant([pile(9, 1, 1, good)])) fails Flaw.bad_stock
  expect reread(small_plant([pile(1, 4, 1, good)])) fails Flaw.bad_stock
  expect reread(small_plant([pile(1, 1, 1, good), pile(1, 1, 1, good)])) fails Flaw.bad_stock
  expect reread(small_plant([pile(1, 1, 20_001, good)])) fails Flaw.pile_too_heavy
}

test "a misspelled setting is refused" {
  source = json.encode(small_plant()).replace("order_timeout_s", "order_timeout")
  expect Plant.parse(source) fails json.Error { .. }
}

test "the tolerance includes its ends" {
  plant = small_plant()
  expect plant.is_on_target(9000) and plant.is_on_target(11_000)
  expect not plant.is_on_target(8999) and not plant.is_on_target(11_001)
}
