// Who has which part of the rail. Every order and every open door is kept here, so the two safety
// rules are claims on one type.
import ./orders { Move, Order, Side, Stretch }
import ./trucks { Tipping }

// An overdue crane hasn't answered its order in time, so it may be anywhere in its stretch. A
// stalled one has said where it stopped.
pub type Condition = working | overdue | stalled

// `column` is where the crane last stood still.
pub data Crane { column: Int, order: Order? = none, condition: Condition = :working }

pub fn Crane.stretch(self) -> Stretch {
  if @order is some(order) { order.stretch } else { Stretch.at(@column) }
}

pub fn Crane.is_idle(self) -> Bool { @order is none and @condition is :working }

// One that's overdue doesn't count.
pub fn Crane.is_parking(self) -> Bool {
  @order is some(order) and order.move is :park(_) and @condition is :working
}

// Whether the column is on the crane's way. The claims use this in place of its stretch.
spec fn passes(crane: Crane, column: Int) -> Bool {
  goal = if crane.order is some(order) { order.move.column() } else { crane.column }
  crane.column <= column <= goal or goal <= column <= crane.column
}

spec fn stays_in_stretch(crane: Crane) -> Bool {
  if crane.order is some(order) {
    order.stretch.has(crane.column) and order.stretch.has(order.move.column())
  }
}

spec fn owns_order(crane: Crane, side: Side) -> Bool {
  if crane.order is some(order) { order.crane == side and crane.condition is not :stalled }
}

// The rail has a parking bay beyond each end of the pit, at 0 and at `east_bay`.
pub type Rail {
  pub readonly west: Crane,
  pub readonly east: Crane,
  pub readonly tipping: List<Tipping> = [],
  pub readonly east_bay: Int,
}
  claim stays_in_stretch(@west) and stays_in_stretch(@east)
  claim owns_order(@west, :west) and owns_order(@east, :east)
  claim 0 <= @west.stretch().from and @east.stretch().to <= @east_bay
  // The cranes never have overlapping stretches.
  claim @west.stretch().to < @east.stretch().from
  // No crane's stretch is beneath a tipping truck.
  claim every tip in @tipping {
    not @west.stretch().has(tip.door) and not @east.stretch().has(tip.door)
  }

// Wherever each crane is on its way, it hasn't met the other, and no load can fall on it.
pub proof fn nothing_collides(rail: Rail, west_at: Int, east_at: Int) {
  require passes(rail.west, west_at) and passes(rail.east, east_at)
  claim west_at < east_at
  claim every tip in rail.tipping { tip.door != west_at and tip.door != east_at }
}

pub fn Rail.new(columns: Size) -> Rail {
  Rail { west: Crane { column: 0 }, east: Crane { column: columns + 1 }, east_bay: columns + 1 }
}

pub fn Rail.crane(self, side: Side) -> Crane {
  if side is :west { @west } else { @east }
}

fn Rail.set_crane(edit self, side: Side, crane: Crane) {
  proved require stays_in_stretch(crane) and owns_order(crane, side)
  proved require @is_free(side, crane.stretch())

  if side is :west { @west = crane } else { @east = crane }
}

pub fn Rail.bay(self, side: Side) -> Int {
  if side is :west { 0 } else { @east_bay }
}

fn Rail.is_free(self, side: Side, stretch: Stretch) -> Bool {
  is_own_side = match side {
    :west => 0 <= stretch.from and stretch.to < @east.stretch().from
    :east => @west.stretch().to < stretch.from and stretch.to <= @east_bay
  }

  is_own_side and @tipping.all(tip => not stretch.has(tip.door))
}

// Whether the crane could go to the column without meeting the other one or a tipping truck.
pub spec fn Rail.is_way_clear(self, side: Side, column: Int) -> Bool {
  start = @crane(side).column
  (if side is :west {
    0 <= column < @east.stretch().from
  } else {
    @west.stretch().to < column <= @east_bay
  })
    and every tip in @tipping {
      tip.door < min(start, column) or max(start, column) < tip.door
    }
}

// Whether the crane could go to the column once the trucks that are on time have gone, and the
// other crane has drawn back as far as it will.
pub spec fn Rail.will_way_clear(self, side: Side, column: Int, is_other_halted: Bool) -> Bool {
  start = @crane(side).column
  other = @crane(side.other())
  will_other_move = other.condition is :working and not is_other_halted
  0 < column < @east_bay
    and (will_other_move
      or if side is :west { column < other.stretch().from } else { other.stretch().to < column })
    and every tip in @tipping {
      // The other crane needs a column short of a stuck truck that's behind it.
      if tip.is_overdue {
        (tip.door < min(start, column) or max(start, column) < tip.door)
          and if side is :west {
            not (other.column < tip.door <= column + 1)
          } else {
            not (column - 1 <= tip.door < other.column)
          }
      }
    }
}

// No crane is at work and no truck is tipping, apart from those that are overdue.
pub spec fn Rail.is_at_a_standstill(self) -> Bool {
  (@west.order is none or @west.condition is not :working)
    and (@east.order is none or @east.condition is not :working)
    and every tip in @tipping { tip.is_overdue }
}

// Whether the crane could get any nearer to its bay.
pub spec fn Rail.can_retreat(self, side: Side) -> Bool {
  @crane(side).is_idle()
    and @is_way_clear(side, @crane(side).column + if side is :west { -1 } else { 1 })
}

// All of the rail that the crane could be given now.
pub fn Rail.reach(self, side: Side) -> Stretch {
  claim result.has(@crane(side).column) and @is_free(side, result)
  claim every column: Int {
    if @is_way_clear(side, column) { result.has(column) }
  }

  var reach = @reach_up_to(side, @crane(side.other()).stretch())
  for tip in @tipping { reach = short_of(tip.door, reach, @crane(side).column) }

  reach
}

// What the crane will be able to reach once all that's on time has got out of its way.
pub fn Rail.eventual_reach(self, side: Side, is_other_halted: Bool = false) -> Stretch {
  claim if @is_at_a_standstill() and (is_other_halted or not @can_retreat(side.other())) {
    every column: Int {
      if result.has(column) { @is_way_clear(side, column) }
    }
  }

  claim every column: Int {
    if @will_way_clear(side, column, is_other_halted) { result.has(column) }
  }

  other = @crane(side.other())
  obstacle = if other.condition is :working and not is_other_halted {
    Stretch.at(@farthest_retreat(side.other()))
  } else {
    other.stretch()
  }

  @short_of_overdue_trucks(side, @reach_up_to(side, obstacle))
}

// The crane's bay, or as near to it as the overdue trucks let it get.
fn Rail.farthest_retreat(self, side: Side) -> Int {
  way = @short_of_overdue_trucks(side, Stretch { from: 0, to: @east_bay })
  if side is :west { way.from } else { way.to }
}

fn Rail.short_of_overdue_trucks(self, side: Side, stretch: Stretch) -> Stretch {
  claim stretch.from <= result.from and result.to <= stretch.to
  claim if stretch.has(@crane(side).column) { result.has(@crane(side).column) }
  claim every tip in @tipping {
    if tip.is_overdue {
      if tip.door < @crane(side).column { tip.door < result.from } else { result.to < tip.door }
    }
  }

  claim result.from == stretch.from or any tip in @tipping {
    tip.is_overdue and tip.door < @crane(side).column and result.from == tip.door + 1
  }

  claim result.to == stretch.to or any tip in @tipping {
    tip.is_overdue and tip.door >= @crane(side).column and result.to == tip.door - 1
  }

  var reach = stretch
  for tip in @tipping {
    if tip.is_overdue { reach = short_of(tip.door, reach, @crane(side).column) }
  }

  reach
}

fn Rail.reach_up_to(self, side: Side, other_crane: Stretch) -> Stretch {
  match side {
    :west => Stretch { from: 0, to: other_crane.from - 1 }
    :east => Stretch { from: other_crane.to + 1, to: @east_bay }
  }
}

// The part of the stretch that's on the crane's side of the door.
fn short_of(door: Int, stretch: Stretch, crane_at: Int) -> Stretch {
  if door < crane_at {
    Stretch { ..stretch, from: max(stretch.from, door + 1) }
  } else {
    Stretch { ..stretch, to: min(stretch.to, door - 1) }
  }
}

pub fn Rail.can_send(self, side: Side, move: Move, stretch: Stretch) -> Bool {
  @crane(side).is_idle()
    and stretch.has(@crane(side).column)
    and stretch.has(move.column())
    and @is_free(side, stretch)
}

pub fn Rail.send(edit self, order: Order) {
  proved require @can_send(order.crane, order.move, order.stretch)
  claim @crane(order.crane).order == order

  @set_crane(order.crane, Crane { ..@crane(order.crane), order })
}

// Ends the crane's order, if it has one, and gives up all of its stretch but this column.
pub fn Rail.stop(edit self, side: Side, column: Int, condition: Condition) {
  require @crane(side).stretch().has(column)

  @set_crane(side, Crane { column, condition })
}

pub fn Rail.mark_crane_overdue(edit self, side: Side) {
  @set_crane(side, Crane { ..@crane(side), condition: :overdue })
}

pub fn Rail.can_open(self, door: Int) -> Bool {
  not @west.stretch().has(door)
    and not @east.stretch().has(door)
    and @tipping.all(tip => tip.door != door)
}

pub fn Rail.open_door(edit self, take tip: Tipping) {
  proved require @can_open(tip.door)

  @tipping.push(tip)
}

// Returns none if that truck isn't at a door.
pub fn Rail.close_door(edit self, truck: Str) -> Tipping? {
  at = try @tipping.find_where(tip => tip.truck.name == truck)
  @tipping.remove(at)
}

// Marks the trucks that have been at their doors since before `time`, and returns the new ones.
pub fn Rail.mark_doors_overdue(edit self, time: Int) -> List<Tipping> {
  late = @tipping.filter(tip => tip.since < time and not tip.is_overdue)
  @tipping = @tipping.map(tip => Tipping { ..tip, is_overdue: tip.is_overdue or tip.since < time })
  late
}
