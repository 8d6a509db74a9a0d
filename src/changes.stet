// What has just happened to the waste in the pit, a grab or a hopper. The bunker books it, and then
// passes it on to the rules that learn from it, in rests.stet and vain_grabs.stet.
import ./orders { Purpose }
import ./plant { Cell, Column }

// A grab that a crane has answered.
pub data Grab {
  cell: Cell,
  purpose: Purpose,
  ordered_kg: Size,
  kg: Size,
  // What the pile weighed before it.
  pile_kg: Size,
  // From the order to its answer.
  took_s: Int,
}

pub fn Grab.is_light(self) -> Bool { 4 * @kg < 3 * @ordered_kg }

pub type Change =
  | tipped(onto: Cell)                // A truck has tipped.
  | lifted(Grab)                      // A crane has weighed its grab, which may be empty.
  | sent_on(Grab)                     // It has been told where to put that grab's load.
  | dropped(Grab, onto: Cell)         // It has put the load on a pile.
  | fed(hopper: Column)               // It has put the load in a hopper.
  | surveyed                          // A pile's weight has been set.
  | level_set(hopper: Column, Size?)  // A hopper has been read, or its reading forgotten.
