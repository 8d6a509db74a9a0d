// A grab that was in vain isn't repeated unasked, until something has changed. A grab is in vain if
// it was for mixing and its load went back on its own pile, or if it was for a hopper that had no
// room for it. Either way, the next one would likely weigh as much and fare the same.
import ./changes { Change, Grab }
import ./hoppers { Hopper }
import ./pit { Pit }
import ./plant { Cell, Column }

// A pile that has had its own load back from mixing.
pub data PutBack {
  // What it has weighed ever since, or none once that has changed.
  kg_since: Size? = none,
  // What it weighed before each of those grabs. A grab that outweighs its pile takes from the
  // neighbours, so put-backs alone can change a pile's weight and bring one of these round again.
  grabbed_at_kg: Set<Size> = Set(),
}

pub data VainGrabs {
  piles: Map<Cell, PutBack> = Map(),
  // By column, the level at which its hopper had no room, if it has been at that level ever since.
  no_room_at_kg: List<Size?>,
}

pub fn VainGrabs.new(columns: Column) -> VainGrabs {
  VainGrabs { no_room_at_kg: List.filled(columns + 1, none) }
}

pub fn VainGrabs.rules_out_mixing(self, cell: Cell, pile_kg: Size) -> Bool {
  @piles.get(cell) is some(pile) and (pile.kg_since == pile_kg or pile.grabbed_at_kg.has(pile_kg))
}

// A low hopper is fed anyway.
pub fn VainGrabs.rules_out_topping_up(self, hopper: Hopper) -> Bool {
  @no_room_at_kg[hopper.plan.column] is not none
}

// The pit and the hoppers are as the change has left them.
pub fn VainGrabs.note(edit self, change: Change, pit: Pit, hoppers: [Hopper]) {
  @note_for_piles(change, pit)
  @note_for_hoppers(change, hoppers)
}

fn VainGrabs.note_for_piles(edit self, change: Change, pit: Pit) {
  match change {
    :dropped(grab, cell) if grab.purpose is :mix and grab.cell == cell => {
      edit pile = @piles.get_or_insert(cell, PutBack {})
      pile.kg_since = pit.pile(cell).kg
      pile.grabbed_at_kg.add(grab.pile_kg)
    }
    :dropped(_, _) | :fed(_) | :surveyed => @forget_earlier_weights()
    :tipped(_) | :lifted(_) => {}
    :sent_on(_) | :level_set(_, _) => return
  }

  // This looks at every pile, since a heavy grab can take from piles that it wasn't sent to.
  for cell, edit pile in @piles {
    if pile.kg_since != pit.pile(cell).kg { pile.kg_since = none }
  }
}

// Something besides a put-back has happened, so a pile that returns to one of these weights isn't
// just going round in circles.
fn VainGrabs.forget_earlier_weights(edit self) {
  @piles.retain((_, pile) => pile.kg_since is not none)
  for _, edit pile in @piles { pile.grabbed_at_kg.clear() }
}

fn VainGrabs.note_for_hoppers(edit self, change: Change, hoppers: [Hopper]) {
  match change {
    // A hopper can fill up between these two, as it may while the crane is stalled.
    :lifted(grab) | :sent_on(grab) => @note_if_no_room(grab, hoppers)
    :level_set(column, level) => if @no_room_at_kg[column] != level {
      @no_room_at_kg[column] = none
    }
    :fed(column) => @no_room_at_kg[column] = none
    :tipped(_) | :dropped(_, _) | :surveyed => {}
  }
}

fn VainGrabs.note_if_no_room(edit self, grab: Grab, hoppers: [Hopper]) {
  :feed(column) = grab.purpose else return
  hopper = hoppers.first_where(it => it.plan.column == column) else panic("only hoppers are fed")
  if grab.kg > 0 and not hopper.can_take(grab.kg) { @no_room_at_kg[column] = hopper.level_kg }
}
