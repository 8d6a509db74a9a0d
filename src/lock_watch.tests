// Judges the locks in a simulation by what was said, and by the site's own cranes and doors.
import ./events { Event }
import ./locks { Part }
import ./messages { Message }
import ./orders { Side }
import ./plant { Plant }
import ./simulation { Exchange }
import ./site { Site }

pub data Watch {
  locked: Set<Part> = Set(),
  safe: Set<Part> = Set(),
  // The orders that haven't been answered, with the parts that each one uses.
  open: Map<Int, List<Part>> = Map(),
  stalled: Set<Side> = Set(),
}

fn Watch.hear(edit self, event: Event) {
  match event {
    :lock(name) => @locked.add(name.part())
    :unlock(name) => {
      @locked.swap_remove(name.part())
      @safe.swap_remove(name.part())
    }
    :grabbed(it) => @open.swap_remove(it.order)
    :done(it) => @open.swap_remove(it.order)
    :stalled(it) => if @open.swap_remove(it.order) is some([:crane(side), ..]) {
      @stalled.add(side)
    }
    :recovered(it) => @stalled.swap_remove(it.crane)
    :arrived(_) | :tipped(_) | :left(_) | :level(_) | :surveyed(_) | :mix(_) => {}
  }
}

fn Watch.see(edit self, message: Message) {
  match message {
    :safe(name) => expect @locked.has(name.part()) and @safe.add(name.part())
    :grab(it) => {
      expect not @locked.has(:crane(it.crane))
      @open[it.order] = [:crane(it.crane)]
    }
    :feed(it) => {
      expect not @locked.has(:hopper(it.column))
      @open[it.order] = [:crane(it.crane), :hopper(it.column)]
    }
    :drop(it) | :park(it) => @open[it.order] = [:crane(it.crane)]
    :tip(it) => expect not @locked.has(:door(it.door))
    :hopper_overdue(it) => expect not @locked.has(:hopper(it.hopper))
    :crane_overdue(_) | :truck_overdue(_) | :refused(_) | :report(_) => {}
  }
}

pub fn Watch.check(edit self, exchange: Exchange, site: Site, plant: Plant) {
  if exchange.heard.is_empty() and exchange.sent.is_empty() { return }
  for event in exchange.heard { @hear(event) }
  for message in exchange.sent { @see(message) }
  for part in @locked {
    is_in_use = @open.any((_, parts) => parts.has(part))
      or site.open_doors.any(open => part == :door(open.door))
    if @safe.has(part) {
      expect not is_in_use
    } else if part is :crane(side) {
      crane = site.cranes[Int(side)]
      is_in_pit = 1 <= crane.column <= plant.columns
      expect not @stalled.has(side) and (is_in_use or is_in_pit or crane.held_kg > 0)
    } else {
      expect is_in_use
    }
  }
}
