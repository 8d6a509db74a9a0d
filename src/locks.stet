// What can be taken out of service.
import json { Json }
import ./events { Refusal }
import ./orders { Side }

// A hopper or a door is known by its column.
pub type Part = hopper(Int) | door(Int) | crane(Side)

pub Part is Shown {
  fn text(self) -> Text {
    match self {
      :hopper(column) => "hopper {column}"
      :door(column) => "door {column}"
      :crane(side) => "crane {side}"
    }
  }
}

pub Part is FromText {
  misfit = "must be like hopper 1, door 2 or crane west"

  fn read(text: Str) -> Part? {
    (kind, rest) = text.cut(' ')
    which = try rest
    match kind {
      "hopper" => :hopper(try which.to_int())
      "door" => :door(try which.to_int())
      "crane" => :crane(try Side.from_name(which))
      else => none
    }
  }
}

// A part as it's written in JSON. Just one of the fields should be given.
pub data PartName { hopper: Int? = none, door: Int? = none, crane: Side? = none }

pub PartName is Json

pub fn Part.name(self) -> PartName {
  match self {
    :hopper(hopper) => PartName { hopper }
    :door(door) => PartName { door }
    :crane(crane) => PartName { crane }
  }
}

pub fn PartName.part(self) -> Part {
  match (@hopper, @door, @crane) {
    (some(hopper), none, none) => :hopper(hopper)
    (none, some(door), none) => :door(door)
    (none, none, some(crane)) => :crane(crane)
    else => fail Refusal.not_one_part
  }
}

// For a name that has been accepted already.
pub fn PartName.checked_part(self) -> Part {
  @part() catch _ { panic("an accepted name is of just one part") }
}

pub data Lock {
  part: Part,
  // Whether its `safe` has been sent.
  is_announced: Bool = false,
  // A crane that was stalled stays safe, even if it recovers before that can be sent.
  has_recovered: Bool = false,
}
