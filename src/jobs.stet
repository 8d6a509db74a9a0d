// Finds the best way for one crane to do one kind of work, within a given reach. The planner
// decides which kind comes first.
part mix_search

import ./bunker { Bunker }
import ./duties
import ./hoppers { Hopper }
import ./orders { Move, Purpose, Side, Stretch }
import ./plant { Cell, Column, Plant }
import ./waste { Load, blend }

// A job's cost is in kJ/kg off target. These say what else is as bad as that.
const column_cost = 100
const urgent_column_cost = 500
const empty_grab_cost = 5000

// A grab's stretch goes on to where the load is bound, so that the way is open once it's full.
pub data Job { crane: Side, move: Move, stretch: Stretch, cost: Int }

// The job takes the crane from where it is to its goal, without leaving its reach.
pub spec fn Job.stays_in(self, reach: Stretch, bunker: Bunker) -> Bool {
  @stretch.has(bunker.rail.crane(@crane).column)
    and @stretch.has(@move.column())
    and reach.from <= @stretch.from
    and @stretch.to <= reach.to
}

// A cell, and what a full grab would bring up from it.
data Sample { cell: Cell, pile_kg: Size, top: Load }

fn samples(bunker: Bunker, reach: Stretch) -> List<Sample> {
  claim every sample in result { reach.has(sample.cell.column) }
  claim every sample in result {
    any at, cell in bunker.pit.cells {
      sample.cell == cell and sample.pile_kg == bunker.pit.piles[at].kg
    }
  }

  claim every at, cell in bunker.pit.cells {
    if reach.has(cell.column) {
      any sample in result {
        sample.cell == cell and sample.pile_kg == bunker.pit.piles[at].kg
      }
    }
  }

  var found = List<Sample>()
  found.reserve(bunker.pit.cells.size)
  for at, cell in bunker.pit.cells {
    if not reach.has(cell.column) { continue }
    pile = bunker.pit.piles[at]
    found.push(Sample { cell, pile_kg: pile.kg, top: pile.top(bunker.plant.grab_kg) })
  }

  found
}

fn can_grab(bunker: Bunker, sample: Sample) -> Bool {
  sample.pile_kg > 0 and not bunker.rests.is_resting(sample.cell)
}

fn distance(a: Int, b: Int) -> Int { (a - b).abs() }

fn route(bunker: Bunker, crane: Side, column: Int) -> Stretch {
  Stretch.at(bunker.rail.crane(crane).column).including(column)
}

spec fn has_pile_to_grab(bunker: Bunker, reach: Stretch) -> Bool {
  any at, cell in bunker.pit.cells {
    bunker.pit.piles[at].kg > 0 and not bunker.rests.until.has(cell) and reach.has(cell.column)
  }
}

fn travel_cost(hopper: Hopper, columns: Int) -> Int {
  columns * if hopper.is_low() { urgent_column_cost } else { column_cost }
}

// Takes what the crane holds to the hopper.
pub fn feed(bunker: Bunker, crane: Side, reach: Stretch, hopper: Hopper) -> Job? {
  claim if result is some(job) and reach.has(bunker.rail.crane(crane).column) {
    job.crane == crane and job.stays_in(reach, bunker)
  }

  claim if result is some(job) { job.move == :feed(hopper.plan.column) }
  claim (result is not none) == reach.has(hopper.plan.column)

  goal = hopper.plan.column
  if not reach.has(goal) { return none }
  cost = travel_cost(hopper, distance(bunker.rail.crane(crane).column, goal))
  Job { crane, move: :feed(goal), stretch: route(bunker, crane, goal), cost }
}

// Grabs the best load for the hopper, with the way there kept open.
pub fn fetch(bunker: Bunker, crane: Side, reach: Stretch, hopper: Hopper) -> Job? {
  claim if result is some(job) and reach.has(bunker.rail.crane(crane).column) {
    job.crane == crane and job.stays_in(reach, bunker)
  }

  claim if result is some(job) {
    job.move is :grab(_, _, :feed(_)) and duties.is_bound_for(job.move, hopper)
  }

  claim if result is not none {
    reach.has(hopper.plan.column) and has_pile_to_grab(bunker, reach)
  }

  // A low hopper takes whatever there is.
  claim if duties.is_unserved_and_low(bunker, hopper)
      and reach.has(hopper.plan.column)
      and has_pile_to_grab(bunker, reach) {
    result is not none
  }

  goal = hopper.plan.column
  if not reach.has(goal) { return none }
  start = bunker.rail.crane(crane).column
  samples(bunker, reach)
    .filter(source => can_grab(bunker, source))
    .filter(source => bunker.plant.is_on_target(source.top.heat) or not hopper.can_wait())
    .map(source => {
      Sample { cell, top, .. } = source
      columns = distance(start, cell.column) + distance(cell.column, goal)
      shortfall = empty_grab_cost * (bunker.plant.grab_kg - top.kg) / bunker.plant.grab_kg
      Job {
        crane,
        move: :grab(cell, top.kg, :feed(goal)),
        stretch: route(bunker, crane, cell.column).including(goal),
        cost: bunker.plant.heat_error(top.heat) + shortfall + travel_cost(hopper, columns),
      }
    })
    .min_by(job => job.cost)
}

data Spot { cell: Cell, cost: Int }

// Where in storage a load that's at `column` would blend closest to the target, for little travel.
fn best_spot(bunker: Bunker, among: [Sample], load: Load, column: Int) -> Spot? {
  claim if result is some(spot) {
    any sample in among { sample.cell == spot.cell }
  }

  among
    .filter(it => not it.cell.is_in_trench() and it.pile_kg + load.kg <= bunker.plant.pile_kg)
    .map(it => {
      error = bunker.plant.heat_error(blend(it.top, load).heat)
      Spot { cell: it.cell, cost: error + column_cost * distance(column, it.cell.column) }
    })
    .min_by(spot => spot.cost)
}

// Scatters what the crane holds in storage.
pub fn store(bunker: Bunker, crane: Side, reach: Stretch) -> Job? {
  claim if result is some(job) and reach.has(bunker.rail.crane(crane).column) {
    job.crane == crane and job.stays_in(reach, bunker)
  }

  claim if result is some(job) { job.move is :drop(_) }

  start = bunker.rail.crane(crane).column
  Spot { cell, cost } = try best_spot(bunker, samples(bunker, reach), bunker.pit.held(crane), start)
  Job { crane, move: :drop(cell), stretch: route(bunker, crane, cell.column), cost }
}

// Grabs from the source, with the way to the spot kept open.
fn carry(bunker: Bunker, crane: Side, source: Sample, spot: Spot, purpose: Purpose) -> Job {
  Job {
    crane,
    move: :grab(source.cell, source.top.kg, purpose),
    stretch: route(bunker, crane, source.cell.column).including(spot.cell.column),
    cost: column_cost * distance(bunker.rail.crane(crane).column, source.cell.column),
  }
}

// Takes a grab from the trench to storage, from the fullest pile whose load has somewhere to go.
pub fn clear(bunker: Bunker, crane: Side, reach: Stretch) -> Job? {
  claim if result is some(job) and reach.has(bunker.rail.crane(crane).column) {
    job.crane == crane and job.stays_in(reach, bunker)
  }

  claim if result is some(job) { job.move is :grab(_, _, :clear) and not job.move.is_mixing() }

  all = samples(bunker, reach)
  trench = all.filter(it => it.cell.is_in_trench() and can_grab(bunker, it))
  for source in trench.sorted_by(it => -it.pile_kg) {
    if best_spot(bunker, all, source.top, source.cell.column) is some(spot) {
      return carry(bunker, crane, source, spot, :clear)
    }
  }

  none
}

// Takes a wet top in storage to a dry one, or a dry one to a wet one. Of those that can be mixed,
// it picks the furthest off target, or the wet one on a tie.
pub fn mix(bunker: Bunker, crane: Side, reach: Stretch) -> Job? {
  claim if result is some(job) and reach.has(bunker.rail.crane(crane).column) {
    job.crane == crane and job.stays_in(reach, bunker)
  }

  claim if result is some(job) { job.move is :grab(_, _, :mix) }

  storage = samples(bunker, reach).filter(it => it.pile_kg > 0 and not it.cell.is_in_trench())
  sources = storage
    .filter(it => wants_mixing(bunker, it))
    .sorted_by(it => (-bunker.plant.heat_error(it.top.heat), it.top.heat))
  (source, spot) = try first_with_a_mixing_spot(bunker, sources, storage)
  carry(bunker, crane, source, spot, :mix)
}

fn wants_mixing(bunker: Bunker, source: Sample) -> Bool {
  can_grab(bunker, source)
    and not bunker.plant.is_on_target(source.top.heat)
    and not bunker.vain_grabs.rules_out_mixing(source.cell, source.pile_kg)
}

// A pile can be mixed if its load fits on a partner, which is a pile on the other side of the
// target, and gains more there than the travel costs. The gain is how much nearer the target it
// gets. With any less, `store` would put the load back where it came from.
fn mixing_spot(bunker: Bunker, source: Sample, partners: [Sample]) -> Spot? {
  spot = try best_spot(bunker, partners, source.top, source.cell.column)
  if spot.cost < bunker.plant.heat_error(source.top.heat) { spot } else { none }
}

// Grabs from a pile that the operator asked for. Where the load goes is settled once it's lifted.
pub fn mix_on_request(bunker: Bunker, crane: Side, reach: Stretch, cell: Cell) -> Job? {
  claim if result is some(job) and reach.has(bunker.rail.crane(crane).column) {
    job.crane == crane and job.stays_in(reach, bunker)
  }

  claim if result is some(job) { job.move is :grab(_, _, :mix) }

  if not reach.has(cell.column) { return none }
  Job {
    crane,
    move: :grab(cell, min(bunker.pit.pile(cell).kg, bunker.plant.grab_kg), :mix),
    stretch: route(bunker, crane, cell.column),
    cost: column_cost * distance(bunker.rail.crane(crane).column, cell.column),
  }
}

// Goes as near to the crane's bay as it can, but not beneath one of `doors` if there's a choice.
pub fn park(bunker: Bunker, crane: Side, reach: Stretch, doors: [Column]) -> Job? {
  claim if result is some(job) and reach.has(bunker.rail.crane(crane).column) {
    job.crane == crane and job.stays_in(reach, bunker)
  }

  claim if result is some(job) { job.move is :park(_) }
  claim if result is none
      and doors.is_empty()
      and 0 <= reach.from
      and reach.to <= bunker.rail.east_bay {
    bunker.rail.crane(crane).column == if crane is :west { reach.from } else { reach.to }
  }

  columns = List.filled_by(reach.to - reach.from + 1, at => reach.from + at)
  bay = bunker.rail.bay(crane)
  goal = columns.min_by(column => (doors.any(door => door == column), distance(column, bay)))
    else panic("a crane's reach has the column where it stands")
  if goal == bunker.rail.crane(crane).column { return none }
  Job { crane, move: :park(goal), stretch: route(bunker, crane, goal), cost: 0 }
}
