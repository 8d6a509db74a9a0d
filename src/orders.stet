// What a crane can be told to do.
import json { Json }
import ./plant { Cell, Column }

// The cranes can't pass each other, so each is named for its end of the rail.
pub type Side = west | east
pub Side is Json

pub fn Side.other(self) -> Side {
  if self is :west { :east } else { :west }
}

// A run of columns along the rail, including both ends.
pub data Stretch { from: Int, to: Int }

pub fn Stretch.at(column: Int) -> Stretch { Stretch { from: column, to: column } }

pub fn Stretch.has(self, column: Int) -> Bool { @from <= column <= @to }

pub fn Stretch.including(self, column: Int) -> Stretch {
  Stretch { from: min(@from, column), to: max(@to, column) }
}

pub type Purpose = clear | mix | feed(hopper: Column)

pub type Move =
  | grab(Cell, kg: Size, Purpose)
  | drop(Cell)
  | feed(hopper: Column)
  | park(column: Int)

// Where the crane is when the move is done.
pub fn Move.column(self) -> Int {
  match self {
    :grab(cell, _, _) | :drop(cell) => cell.column
    :feed(hopper) => hopper
    :park(column) => column
  }
}

// A grab that takes waste from storage to storage is mixing, whatever it's called.
pub spec fn Move.is_mixing(self) -> Bool {
  self is :grab(_, _, :mix) or self is :grab(cell, _, :clear) and cell.row != 1
}

// The crane has `stretch` to itself until it answers. Times are seconds since the start.
pub data Order { id: Int, crane: Side, move: Move, stretch: Stretch, sent_at: Int }
