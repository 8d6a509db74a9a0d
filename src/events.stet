// What the plant tells the worker. Each event is a line of JSON, whose "type" names its case.
import json { Json }
import ./locks { PartName }
import ./orders { Side }
import ./waste { Heat, Weight }

pub type Event =
  | arrived(Arrival)      // A truck has been weighed in, and wants a door.
  | tipped(TruckName)     // It has tipped its load and left its door.
  | left(Departure)       // It has gone without tipping, from the queue or from `door`.
  | grabbed(Weighing)     // A crane has carried out a grab order.
  | done(OrderId)         // A crane has carried out any other order.
  | stalled(Stall)        // A crane has given up its order, and holds what it held before.
  | recovered(CraneName)  // A stalled crane can work again.
  | level(Level)          // A hopper has been measured.
  | surveyed(Survey)      // A pile has been weighed.
  | lock(PartName)        // A hopper, a door or a crane is to be taken out of service.
  | unlock(PartName)      // It can be used again.
  | mix(PileName)         // The operator wants one grab from this pile.

pub Event is Json { tag = :member("type") }

pub data Arrival { truck: Text, kg: Weight, heat: Heat }
pub data TruckName { truck: Text }
pub data Departure { truck: Text, door: Int? = none }
pub data Weighing { order: Int, kg: Weight }
pub data OrderId { order: Int }
pub data Stall { order: Int, column: Int }
pub data CraneName { crane: Side }
pub data Level { hopper: Int, kg: Weight }
pub data Survey { column: Int, row: Int, kg: SurveyKg }
pub data PileName { column: Int, row: Int }

// This has no upper limit, so that any weight over `pile_kg` is refused for that reason.
pub type SurveyKg = Int where it >= 0

// Why an event doesn't fit what the worker knows.
pub table Refusal | message: Str {
  duplicate_truck | "a truck of that name is already here"
  load_too_large  | "the load is more than a pile can hold"
  unknown_truck   | "no truck of that name is here"
  not_at_door     | "that truck isn't at a door"
  door_needed     | "that truck is at a door, so say which"
  wrong_door      | "that truck isn't at that door"
  unknown_order   | "no crane has that order"
  wrong_answer    | "a grab is answered by grabbed, and any other order by done"
  more_than_pit   | "the grab weighs more than the pit holds"
  off_course      | "the crane is outside the stretch of rail that it was given"
  not_stalled     | "that crane isn't stalled"
  unknown_hopper  | "there's no hopper at that column"
  unknown_pile    | "there's no such pile"
  pile_in_use     | "that pile is in use"
  not_one_part    | "name one hopper, door or crane"
  unknown_door    | "there's no door at that column"
  already_locked  | "that's already locked"
  not_locked      | "that isn't locked"
  not_in_storage  | "that pile isn't in storage"
  empty_pile      | "that pile is empty"
  already_asked   | "that's already asked for"
}
