// The search behind `mix`, with short cuts that save trying every pair of piles in a large pit.
// Each skips only pairs that `mixing_spot` would turn down, so none can change the choice.
// jobs.tests compares it with a search of every pair.
part of jobs

// Loads of one kind have the same partners, with the same room on each and the same way to go.
data LoadKind { column: Column, kg: Size, is_wet: Bool }

// The sources have to be in order, with the furthest off target first.
fn first_with_a_mixing_spot(
  bunker: Bunker,
  sources: [Sample],
  storage: [Sample],
) -> (Sample, Spot)? {
  plant = bunker.plant
  wet = Partners.of(storage.filter(it => it.top.heat < plant.target_heat), plant)
  dry = Partners.of(storage.filter(it => it.top.heat > plant.target_heat), plant)
  var tried = Set<LoadKind>()
  for source in sources {
    Sample { cell, top: load, .. } = source
    is_wet = load.heat < plant.target_heat
    partners = if is_wet { dry } else { wet }

    // If a load of this kind has been tried, every partner was turned down for it. This one is no
    // further off target, so it would gain no more on any of them.
    if not tried.add(LoadKind { column: cell.column, kg: load.kg, is_wet }) { continue }

    // If the lightest partner has no room for the load, none has.
    if partners.lightest_pile_kg + load.kg > plant.pile_kg { continue }

    // Any further away, the travel costs more than the load could gain.
    nearby = partners.within(partners.most_gain(load, plant) / column_cost, of: cell.column)
    if mixing_spot(bunker, source, nearby) is some(spot) { return (source, spot) }
  }

  none
}

// The piles on one side of the target, in the pit's order, and the extremes among them. Each
// extreme may be from a different pile.
data Partners {
  piles: List<Sample>,
  lightest_pile_kg: Int,
  heaviest_top_kg: Int,
  worst_heat_error: Int,
}

fn Partners.of(take piles: List<Sample>, plant: Plant) -> Partners {
  var lightest_pile_kg: Int = plant.pile_kg, heaviest_top_kg = 0, worst_heat_error = 0
  for Sample { pile_kg, top, .. } in piles {
    lightest_pile_kg = min(lightest_pile_kg, pile_kg)
    heaviest_top_kg = max(heaviest_top_kg, top.kg)
    worst_heat_error = max(worst_heat_error, plant.heat_error(top.heat))
  }

  Partners { piles, lightest_pile_kg, heaviest_top_kg, worst_heat_error }
}

// A blend shifts the load's heat by the partner's share of their weight, times the gap between
// their heats. That's no more than with the heaviest top and the widest gap. Nor can the load do
// better than reach the target.
fn Partners.most_gain(self, load: Load, plant: Plant) -> Int {
  error = plant.heat_error(load.heat)
  widest_gap = error + @worst_heat_error
  min(error, (widest_gap * @heaviest_top_kg).ceil_div(@heaviest_top_kg + load.kg))
}

fn Partners.within(self, columns: Int, of: Column) -> [Sample] {
  from = @piles.partition_point(it => it.cell.column < of - columns)
  @piles[from..@piles.partition_point(it => it.cell.column <= of + columns)]
}
