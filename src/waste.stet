// Loads of waste, and the layered piles that they make.
import json { Json }

// An estimated heat value, in kJ/kg. No fuel beats hydrogen, which has 142,000.
pub type Heat = Int where 0 <= it <= 150_000

// A weight that comes from outside, in kilograms. A million tonnes is more than any bunker holds,
// and keeps a weight times a heat value far from overflowing.
pub type Weight = Int where 0 <= it <= 1_000_000_000

pub data Load { kg: Size, heat: Heat }
pub Load is Json

pub const nothing = Load { kg: 0, heat: 0 }

// The two loads as one, with their mean heat value to the nearest kJ/kg.
pub fn blend(a: Load, b: Load) -> Load {
  claim result.kg == a.kg + b.kg
  claim min(a.heat, b.heat) <= result.heat <= max(a.heat, b.heat)

  if a.kg == 0 { return b }
  kg = a.kg + b.kg
  Load { kg, heat: (a.kg * a.heat + b.kg * b.heat + kg / 2) / kg }
}

// The layers are listed from the floor up.
pub type Pile { pub readonly layers: List<Load> = [], pub readonly kg: Size = 0 }
  claim @kg == @layers.sum(layer => layer.kg)

pub fn Pile.new() -> Pile { Pile {} }

// Puts the load on top as a layer of its own, as a truck does.
pub fn Pile.add(edit self, load: Load) {
  claim @kg == old @kg + load.kg

  if load.kg == 0 { return }
  @layers.push(load)
  @kg += load.kg
}

// What a grab of up to `kg` would bring up.
pub fn Pile.top(self, kg: Size) -> Load {
  var load = nothing
  for layer in reverse @layers {
    if load.kg == kg { break }
    load = blend(load, Load { ..layer, kg: min(layer.kg, kg - load.kg) })
  }

  load
}

// Takes `kg` off the top, or the whole pile if that's less.
pub fn Pile.lift(edit self, kg: Size) -> Load {
  claim result.kg == min(kg, old @kg)
  claim @kg == old @kg - result.kg

  var load = nothing
  while load.kg < kg {
    layer = @layers.pop() else break
    taken = min(layer.kg, kg - load.kg)
    if taken < layer.kg { @layers.push(Load { ..layer, kg: layer.kg - taken }) }
    load = blend(load, Load { ..layer, kg: taken })
  }

  @kg -= load.kg
  load
}

// Strews the load over the pile, as a crane does, which blends it with the top `depth_kg`.
pub fn Pile.scatter(edit self, load: Load, depth_kg: Size) {
  claim @kg == old @kg + load.kg

  beneath = @lift(depth_kg)
  @add(blend(beneath, load))
}

// Makes the pile weigh `kg`. A loss comes off from the floor up, and the floor layer gets a gain.
pub fn Pile.correct(edit self, kg: Size, heat_if_bare: Heat) {
  claim @kg == kg

  if kg < @kg {
    @layers.reverse()
    _ = @lift(@kg - kg)
    @layers.reverse()
  } else if @layers.is_empty() {
    @add(Load { kg, heat: heat_if_bare })
  } else {
    @layers[0].kg += kg - @kg
    @kg = kg
  }
}
