// What has just been done with some waste. The bunker books it, and then passes it on to the rules
// that learn from it, in rests.stet and vain_grabs.stet.
import ./orders { Purpose }
import ./plant { Cell }

// A grab that a crane has answered.
pub data Grab {
  cell: Cell,
  purpose: Purpose,
  ordered_kg: Size,
  kg: Size,
  // What the pile weighed before it.
  pile_kg: Size,
  // From the order to its answer.
  took_s: Int,
}

pub fn Grab.is_light(self) -> Bool { 4 * @kg < 3 * @ordered_kg }

pub type Movement =
  | tipped(onto: Cell)         // A truck has tipped.
  | lifted(Grab)               // A crane has weighed its grab, which may be empty.
  | sent_on(Grab)              // It has been told where to put that grab's load.
  | dropped(Grab, onto: Cell)  // It has put the load on a pile.
  | fed                        // It has put the load in a hopper.
  | surveyed                   // A pile's weight has been set.
