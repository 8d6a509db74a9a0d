const wet = Load { kg: 3000, heat: 6000 }
const dry = Load { kg: 1000, heat: 14_000 }

fn pile_of(layers: [Load]) -> Pile {
  var pile = Pile.new()
  for layer in layers { pile.add(layer) }
  pile
}

test "a blend is weighted by kilograms" {
  expect blend(wet, dry) == Load { kg: 4000, heat: 8000 }
  expect blend(nothing, dry) == dry and blend(dry, nothing) == dry
}

test "a grab cuts through the layers from the top" {
  var pile = pile_of([wet, dry])
  expect pile.lift(2000) == Load { kg: 2000, heat: 10_000 }
  expect pile.layers == [Load { kg: 2000, heat: 6000 }]
  expect pile.lift(5000) == Load { kg: 2000, heat: 6000 }
  expect pile.lift(5000) == nothing
}

test "scattering blends only the top of the pile" {
  var pile = pile_of([wet])
  pile.scatter(dry, 1000)
  expect pile.layers == [Load { kg: 2000, heat: 6000 }, Load { kg: 2000, heat: 10_000 }]
}

test "a grab agrees with a pile of single kilograms" (layers: List<(u8, Heat)>, kg: u8) {
  var pile = pile_of(layers.map(((size, heat)) => Load { kg: size, heat }))
  kilograms = layers.flat_map(((size, heat)) => List.filled(size, Int(heat)))
  taken = kilograms.last_items(kg)

  foreseen = pile.top(kg)
  load = pile.lift(kg)
  expect load == foreseen
  expect load.kg == taken.size and pile.kg == kilograms.size - taken.size

  // Each layer that's blended in may round the heat value by half a unit.
  expect 2 * (load.kg * load.heat - taken.sum()).abs() <= layers.size * load.kg
}

fn heats_by_kg(pile: Pile) -> List<Heat> {
  pile.layers.flat_map(layer => List.filled(layer.kg, layer.heat))
}

test "a correction agrees with a pile of single kilograms" (layers: List<(u8, Heat)>, kg: u8) {
  var pile = pile_of(layers.map(((size, heat)) => Load { kg: size, heat }))
  before = heats_by_kg(pile)
  gained = List.filled(max(kg - before.size, 0), before.first() else 777)

  pile.correct(kg, heat_if_bare: 777)
  expect heats_by_kg(pile) == gained + before.last_items(kg)
  expect pile.layers.all(layer => layer.kg > 0)
}
