// A grab that was in vain isn't repeated unasked, until something has changed. A grab is in vain if
// it was for mixing and its load went back on its own pile, or if it was for a hopper that had no
// room for it. Either way, the next one would likely weigh as much and fare the same.
import ./hoppers { Hopper }
import ./movements { Grab, Movement }
import ./pit { Pit }
import ./plant { Cell, Column }

// A pile that has had its own load back from mixing.
pub data PutBack {
  // What it has weighed ever since, or none once that has changed.
  kg_since: Size? = none,
  // What it weighed before each of those grabs. A grab that outweighs its pile takes from the
  // neighbours, so put-backs alone can change a pile's weight and bring one of these round again.
  grabbed_at_kg: Set<Size> = Set(),
}

pub data VainGrabs {
  piles: Map<Cell, PutBack> = Map(),
  // The hoppers that had no room, with the level that they've been at ever since.
  hoppers: Map<Column, Size> = Map(),
}

pub fn VainGrabs.rules_out_mixing(self, cell: Cell, pile_kg: Size) -> Bool {
  @piles.get(cell) is some(pile) and (pile.kg_since == pile_kg or pile.grabbed_at_kg.has(pile_kg))
}

// A low hopper is fed anyway.
pub fn VainGrabs.rules_out_topping_up(self, hopper: Hopper) -> Bool {
  @hoppers.has(hopper.plan.column)
}

// The pit and the hoppers are as the movement has left them.
pub fn VainGrabs.note(edit self, movement: Movement, pit: Pit, hoppers: [Hopper]) {
  match movement {
    // A hopper can fill up between these two, as it may while the crane is stalled.
    :lifted(grab) | :sent_on(grab) => @note_if_no_room(grab, hoppers)
    :dropped(grab, cell) if grab.purpose is :mix and grab.cell == cell => {
      edit pile = @piles.get_or_insert(cell, PutBack {})
      pile.kg_since = pit.pile(cell).kg
      pile.grabbed_at_kg.add(grab.pile_kg)
    }
    :dropped(_, _) | :fed | :surveyed => @forget_earlier_weights()
    :tipped(_) => {}
  }
}

fn VainGrabs.note_if_no_room(edit self, grab: Grab, hoppers: [Hopper]) {
  :feed(column) = grab.purpose else return
  hopper = hopper_at(hoppers, column)
  if grab.kg > 0 and not hopper.can_take(grab.kg) and hopper.level_kg is some(level) {
    @hoppers[column] = level
  }
}

// Something besides a put-back has happened, so a pile that returns to one of these weights isn't
// just going round in circles.
fn VainGrabs.forget_earlier_weights(edit self) {
  @piles.retain((_, pile) => pile.kg_since is not none)
  for _, edit pile in @piles { pile.grabbed_at_kg.clear() }
}

// This has to follow every event, since a weight or a level that changes only for a while counts.
pub fn VainGrabs.forget_what_has_changed(edit self, pit: Pit, hoppers: [Hopper]) {
  for cell, edit pile in @piles {
    if pile.kg_since != pit.pile(cell).kg { pile.kg_since = none }
  }

  @hoppers.retain((column, level) => hopper_at(hoppers, column).level_kg == level)
}

fn hopper_at(hoppers: [Hopper], column: Column) -> read Hopper {
  hoppers.first_where(hopper => hopper.plan.column == column) else panic("only hoppers are fed")
}
