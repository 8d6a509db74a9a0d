// A pile rests after a light grab: the worker leaves it alone for a while, since the next grab
// would likely fare no better. The rest ends when its time is up, or when new waste lands on the
// pile.
import ./changes { Change, Grab }
import ./plant { Cell, Timeout }

const rest_s = 120

pub data Rests {
  // When each resting pile wakes, in seconds since the start.
  until: Map<Cell, Int> = Map(),
  // The piles whose last grab brought up next to nothing.
  missed: Set<Cell> = Set(),
}

pub fn Rests.is_resting(self, cell: Cell) -> Bool { @until.has(cell) }

pub fn Rests.advance(edit self, now: Int) { @until.retain((_, until) => until > now) }

pub fn Rests.note(edit self, change: Change, now: Int, order_timeout_s: Timeout) {
  match change {
    :lifted(grab) => @note_grab(grab, now, order_timeout_s)
    :tipped(cell) => @until.swap_remove(cell)

    // A pile's own load isn't new waste.
    :dropped(grab, cell) => if grab.cell != cell { @until.swap_remove(cell) }
    :sent_on(_) | :fed(_) | :surveyed | :level_set(_, _) => {}
  }
}

fn Rests.note_grab(edit self, grab: Grab, now: Int, order_timeout_s: Timeout) {
  if is_miss(grab) and @missed.has(grab.cell) {
    @until[grab.cell] = @next_retry(now, grab_s: min(grab.took_s, order_timeout_s))
  } else if grab.is_light() {
    @until[grab.cell] = now + rest_s
  }

  if is_miss(grab) { @missed.add(grab.cell) } else { @missed.swap_remove(grab.cell) }
}

fn is_miss(grab: Grab) -> Bool { 10 * grab.kg < grab.ordered_kg }

// Piles that miss twice running may never do better, so they wake one at a time, with room between
// them for a grab and a rest. However many there are, that leaves time for the other piles.
fn Rests.next_retry(self, now: Int, grab_s: Int) -> Int {
  last_waking = @until.values().max() else now
  last_waking + grab_s + rest_s
}
