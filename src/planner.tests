// Every small jam: trucks that never leave their doors, and cranes that never recover or
// are locked.
import ./events { answer, arrived, level, lock, recovered, request }
import ./locks { Part }
import ./orders { Move, Order }
import ./plant { HopperPlan, Plant }
import ./samples { good, pile, small_plant }
import ./trucks { Tipping }

const columns = 5

type Wall = no_door | free_door | stuck_truck

// `walls` has an entry for each column of the pit.
data Jam { walls: List<Wall>, west: Int, east: Int, stalled: Side? }

fn all_jams() -> List<Jam> {
  var jams = List<Jam>()
  stalls: List<Side?> = [none, :west, :east]
  for code in 0..3.pow(columns) {
    walls = List.filled_by(columns, at => Wall.all[code / 3.pow(at) % 3])
    for east in 1..=columns + 1 {
      for west in 0..east {
        for stalled in stalls { jams.push(Jam { walls, west, east, stalled }) }
      }
    }
  }

  jams.filter(jam => jam.with_wall(:stuck_truck).all(door => door != jam.west and door != jam.east))
}

fn Jam.with_wall(self, wall: Wall) -> List<Column> {
  List.filled_by(columns, at => Column(at + 1)).filter(column => @walls[column - 1] == wall)
}

// Whether the cranes could get out from beneath some door, by trying each place for each.
fn Jam.could_open_a_door(self) -> Bool {
  for east in 1..=columns + 1 {
    for west in 0..east {
      if @can_move(:west, @west, west)
          and @can_move(:east, @east, east)
          and @with_wall(:free_door).any(door => door != west and door != east) {
        return true
      }
    }
  }

  false
}

fn Jam.can_move(self, side: Side, from: Int, to: Int) -> Bool {
  if @stalled == side { return from == to }
  @with_wall(:stuck_truck).all(door => door < min(from, to) or max(from, to) < door)
}

// The jam, with one more truck waiting, one hopper and one grab of waste.
fn Jam.bunker(self, hopper: Column, level_kg: u16, waste_at: Column) -> Bunker {
  var bunker = Bunker.new(Plant {
    ..small_plant([pile(waste_at, 2, 3000, good)]),
    columns,
    doors: @with_wall(:free_door) + @with_wall(:stuck_truck),
    hoppers: [HopperPlan { column: hopper, min_kg: 5000, max_kg: 12_000 }],
  })

  for (side, column) in [(Side.west, @west), (Side.east, @east)] {
    stretch = Stretch.at(bunker.rail.bay(side)).including(column)
    bunker.rail.send(Order { id: 1, crane: side, move: :park(column), stretch, sent_at: 0 })
    bunker.rail.stop(side, column, if @stalled == side { :stalled } else { :working })
  }

  for door in @with_wall(:stuck_truck) {
    bunker.apply(arrived("{door}", 100, good))
    truck = bunker.gate.release(0, 0)
    bunker.rail.open_door(Tipping { truck, door, since: 0, is_overdue: true })
  }

  bunker.apply(level(hopper, level_kg))
  bunker.apply(arrived("next", 100, good))
  bunker
}

// Carries out each job at once, until a door opens or there's nothing to do.
fn opens_a_door(take bunker: Bunker) -> Bool {
  for id in 1..=20 {
    step = next_step(bunker) else return false
    :send(Job { crane, move, stretch, .. }) = step else return true
    order = Order { id, crane, move, stretch, sent_at: 0 }
    bunker.rail.send(order)
    bunker.apply(answer(order, kg => kg))
  }

  panic("the cranes never come to rest")
}

test "in any jam, a truck gets a door if the cranes could make way for it" {
  jam = each(all_jams())
  for hopper in 1..=columns {
    for waste_at in 1..=columns {
      for level_kg in [u16(0), 12_000] {
        expect opens_a_door(jam.bunker(hopper, level_kg, waste_at)) == jam.could_open_a_door()
      }
    }
  }
}

test "in any jam, a safe crane that has recovered isn't waited for" {
  jam = each(all_jams().filter(it => it.stalled is not none))
  crane = jam.stalled else panic("one has stalled")
  for hopper in 1..=columns {
    for waste_at in 1..=columns {
      var bunker = jam.bunker(hopper, 0, waste_at)
      bunker.apply(lock(Part.crane(crane)))
      bunker.apply(recovered(crane))
      expect opens_a_door(bunker) == jam.could_open_a_door()
    }
  }
}

test "in any jam, a locked crane that isn't safe yet makes way for a truck" {
  jam = each(all_jams().filter(it => it.stalled is none))
  for locked in [Side.all[..1], Side.all[1..], Side.all[..]] {
    for hopper in 1..=columns {
      for waste_at in 1..=columns {
        var bunker = jam.bunker(hopper, 0, waste_at)
        for side in locked { bunker.apply(lock(Part.crane(side))) }
        expect opens_a_door(bunker) == jam.could_open_a_door()
      }
    }
  }
}

// Whether the crane could go straight to the column, with the other one staying where it is.
fn Jam.can_get_to(self, side: Side, column: Int) -> Bool {
  @stalled != side and match side {
    :west => column < @east and @can_move(side, @west, column)
    :east => column > @west and @can_move(side, @east, column)
  }
}

test "in any jam, a request that no crane can get to changes nothing, and any other is next" {
  jam = each(all_jams())
  is_truck_waiting = each(false, true)
  for column in 1..=columns {
    var bunker = jam.bunker(1, 7000, column)
    if not is_truck_waiting { bunker.gate.queue.clear() }
    usual = next_step(bunker)
    bunker.apply(request(column, 2))
    if usual is some(:open(_)) or not Side.all.any(side => jam.can_get_to(side, column)) {
      expect next_step(bunker) == usual
    } else {
      expect next_step(bunker) is some(:send(job))
        and job.move == :grab(Cell { column, row: 2 }, 3000, :mix)
    }
  }
}
