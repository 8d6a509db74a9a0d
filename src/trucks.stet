// Trucks, from the gate to the door.
import ./plant { Column }
import ./waste { Load }

pub data Truck { name: Text, load: Load, arrived_at: Int }

pub data Tipping { truck: Truck, door: Column, since: Int, is_overdue: Bool = false }
