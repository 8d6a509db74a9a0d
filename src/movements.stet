// What has just been done with some waste. The bunker books it, and then passes it on to the rules
// that learn from it.
import ./orders { Purpose }
import ./plant { Cell }

// A grab that a crane has answered.
pub data Grab {
  cell: Cell,
  purpose: Purpose,
  ordered_kg: Size,
  kg: Size,
  // What the pile weighed before it.
  pile_kg: Size,
  // From the order to its answer.
  took_s: Int,
}

pub fn Grab.is_light(self) -> Bool { 4 * @kg < 3 * @ordered_kg }

pub type Movement =
  | tipped(onto: Cell)         // A truck has tipped.
  | lifted(Grab)               // A crane has weighed its grab, which may be empty.
  | dropped(Grab, onto: Cell)  // It has put that grab's load on a pile.
  | fed                        // It has put a load in a hopper.
  | surveyed                   // A pile's weight has been set.
