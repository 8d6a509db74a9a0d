# Notes

## Rules that must always hold
1. The two cranes are never sent into overlapping stretches of rail.
2. A crane is never sent beneath a door where a truck is tipping, and no truck is told to tip above
   a crane. A door stays shut to cranes until its truck has tipped, or has left that very door.
3. An unlocked hopper that's below its minimum is fed first, from any pile that isn't resting. No
   grab is ordered for mixing, even on request, while any unlocked hopper is low, overdue or unread.
4. Kilograms received equal kilograms fed, held in grabs and left in the pit. Received less
   corrected is exactly the opening stock and the tipped trucks' weights.
5. Trucks get doors in the order that they arrived, and only where their load fits.
6. The work that can still be done goes on, despite a light or heavy grab, a stalled crane, a stuck
   truck, a lock or a request that no crane can get to. The exceptions are a broken grab, cranes
   that are shut in and a grab that was in vain, all below, and a grab that's refused as too heavy,
   whose crane waits for a new answer.
7. From a `safe` until its unlock, that hopper has no open `feed`, that door has no truck, and that
   crane has no order.
8. A request to mix gets one grab at most.
9. A load that was grabbed for a hopper goes nowhere else while it can go there, unless another
   hopper is low.
10. While nothing else changes, no grab whose load was put back is repeated unasked.

## Other rules
- Nothing is saved for a restart. The last report's `stock` leaves out what's in the grabs, and
  after a kill or a SIGHUP, that report can be 15 minutes old.
- Until a survey writes it off, waste that isn't really there stays in the reports and is tried
  again.
- A crane that only passes a door is beneath it, so a tipping truck closes the rail at its column.
- A crane mixes by scattering: a load that's dropped in the pit blends with the top grab's worth of
  that pile. A truck's load stays a layer of its own.
- A low hopper doesn't recall an order that was sent.
- A heavy grab may put a hopper over `max_kg`, but only if the hopper is low or empty.
- A hopper isn't fed before its first reading. A reading includes just the feeds whose `done` came
  before it.
- A crane whose grab is broken, but which still answers, keeps getting the work, and its piles get
  the blame. The plant has to report it as `stalled` for the other crane to take over.
- One crane never passes waste to the other. So if stuck trucks shut both cranes in, with one at a
  hopper and the other above the only waste, that hopper starves.
- A crane parks as near to its bay as it can, but makes way for a truck that's waiting for the door
  above it. Even a locked one parks last, so a run of trucks at a door on its way puts off its
  `safe`.
- While a tipping truck or the other crane keeps an idle or parking crane from a low hopper, no door
  opens and no other grab begins. That lasts until a parking crane has parked, even if its way has
  cleared meanwhile. A stalled, overdue or safe crane, or an overdue truck, isn't waited for.
- A hopper that's over a third of the way from its minimum to its maximum only gets new grabs that
  are on target.
- Unasked, a crane mixes the pile that's furthest off target of those that it can, or the wet one on
  a tie. A pile can be mixed if a grab from it fits on one that's on the other side of the target,
  and gets nearer the target there by more than 100 kJ/kg for each column that it's carried.
- Nothing is mixed unasked while a truck waits, unless every door is locked, or is above or behind a
  crane that's safe.
- A truck gets the free door with least waste beneath it. One whose load exceeds `pile_kg` is
  refused, and so is one whose name is already waiting or tipping.
- A wait runs from arrival until the truck gets a door or leaves. Reports count unfinished ones too.
- A pile's own load doesn't end its rest, and nor does a survey. A request's grab starts a rest only
  if it's light. Piles that yield under a tenth twice running are tried again one at a time, with
  two minutes and the time of a grab between them. So the more there are, the longer each one rests.
- A grab that was in vain isn't repeated:
  - Once a load that was grabbed for mixing, asked for or not, has gone back on its own pile, the
    worker doesn't choose that pile for mixing until its weight changes, even if only for a while.
    It can still be fed from, dropped on or asked for. If put-backs alone bring it back to a weight
    at which it was grabbed in vain, it stays out until a survey or a load that goes elsewhere.
  - A hopper that had no room for the load that was grabbed for it, when that was weighed or was
    sent elsewhere, isn't topped up until its level changes. A feed, a different reading or an
    unlock does that. If it's low, it's fed anyway.
- A grab that outweighs its pile takes the rest from the nearest piles.
- Timeouts are counted in whole seconds. A reading that comes in the very second that it would be
  overdue raises no alarm in a simulation.
- In a simulation, the hoppers start full and are read every 10 s, a crane takes 4 s a column, 30 s
  to grab and 15 s to let go, a truck tips for 3 minutes, and a stall lasts 2 to 20.
- The plant file's locks get their `safe` before any line is read.
- A locked crane gets no `safe` while its load has nowhere to go, or a stuck truck keeps it from its
  bay. One that recovers in the very second of its lock is still safe where it stalled.
- An outage's lock and unlock come before that second's other events. One that's due after the end
  is never sent, so it can't be refused. A time before the start makes its row malformed.
