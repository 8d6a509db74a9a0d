// Trucks, from the gate to the door.
import ./plant { Column }
import ./waste { Load }

pub data Truck { name: Text, load: Load, arrived_at: Int }

pub data Tipping { truck: Truck, door: Column, since: Int, is_overdue: Bool = false }

// The queue for the doors. A wait ends when the truck gets a door, or gives up.
pub data Gate {
  queue: List<Truck> = [],
  ended_waits: Int = 0,
  total_wait_s: Int = 0,
  longest_wait_s: Int = 0,
}

pub fn Gate.position(self, name: Str) -> Int? { @queue.find_where(truck => truck.name == name) }

pub fn Gate.release(edit self, position: Int, now: Int) -> Truck {
  claim result == (old @queue)[position]
  claim @queue == (old @queue).without(position)

  truck = @queue.remove(position)
  @ended_waits += 1
  @total_wait_s += now - truck.arrived_at
  @longest_wait_s = max(@longest_wait_s, now - truck.arrived_at)
  truck
}

pub data Waits { mean_s: Int, longest_s: Int }

// This counts the trucks that are still waiting too, so that a jam can't hide. It's none if no
// truck has come.
pub fn Gate.waits(self, now: Int) -> Waits? {
  count = @ended_waits + @queue.size
  if count == 0 { return none }

  var total_s = @total_wait_s, longest_s = @longest_wait_s
  for truck in @queue {
    total_s += now - truck.arrived_at
    longest_s = max(longest_s, now - truck.arrived_at)
  }

  Waits { mean_s: total_s / count, longest_s }
}
