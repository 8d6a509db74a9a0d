# Notes

## Open questions about the spec
- **How does the worker reach the plant?** SPEC.md doesn't say. It reads events and writes orders as
  lines of JSON, and has a simulated plant for trying it out.
- **Is a crane that only passes a door "beneath" it?** Taken as yes, since the bridge spans the pit.
  So a tipping truck closes the rail at its column.
- **Does a low hopper stop a mix that has begun?** An order that was sent isn't recalled. But no new
  grab is taken for mixing, and a grab that's already full goes to the hopper if it can.
- **May a heavy grab put a hopper over `max_kg`?** Taken as yes, but only if the hopper is low or
  empty. Otherwise a crane could hold the load for good while the furnace starves.
- **Is the waste that's in the pit at the start "received"?** Taken as yes, or the kilograms
  couldn't balance.
- **What happens at a restart?** Nothing is saved. The worker takes it that the cranes are empty and
  in their bays and that no truck is tipping, so whoever starts it has to see to that. The last
  report's `stock` can go in the plant file.
- **How does a crane mix?** Taken as scattering: a load that's dropped in the pit blends with the top
  grab's worth of that pile. A truck's load stays a layer of its own.

## Rules that must always hold
1. The two cranes are never sent into overlapping stretches of rail.
2. A crane is never sent beneath a door where a truck is tipping, and no truck is told to tip above
   a crane.
3. A hopper below its minimum comes before mixing.
4. Kilograms received equal kilograms fed, held in grabs and left in the pit.
5. Trucks get doors in the order that they arrived, and only where their load fits.
6. A light or heavy grab or a stalled crane doesn't stop the work that can still be done.

## Other rules
- Work goes in this order: feed a low hopper, put down a held load, give out doors, top up a hopper
  that has room for a full grab, clear the trench, mix, and park. A crane with nothing to do parks.
- A crane parks as near to its bay as it can, but makes way for a truck that's waiting for the door
  above it.
- While a tipping truck or the other crane keeps an idle crane from a low hopper, no door opens and
  no other grab begins. A stalled or overdue crane, or an overdue truck, isn't waited for.
- A hopper isn't fed before its first reading, and nothing is mixed until each has had one.
- A hopper that's over a third of the way from its minimum to its maximum only gets new grabs that
  are on target.
- Nothing is mixed while a truck waits.
- A truck gets the free door with least waste beneath it. One whose load exceeds `pile_kg` is
  refused, and so is one whose name is already waiting or tipping.
- A wait runs from arrival until the truck gets a door or leaves. Reports count unfinished ones too.
- A grab is light if it's under three quarters of what was ordered. Its pile is then left alone for
  two minutes, or until new waste lands on it.
- Piles that yield under a tenth twice running are tried again one at a time, with two minutes and
  the time of a grab between them. So the more there are, the longer each one rests.
- A grab that outweighs its pile takes the rest from the nearest piles. One that outweighs the whole
  pit is refused.
- An overdue crane keeps its whole stretch until it answers, and an overdue truck keeps its door.
- In a simulation, the hoppers start full, a crane takes 4 s a column, 30 s to grab and 15 s to let
  go, a truck tips for 3 minutes, and a stall lasts 2 to 20. A truck that's refused, or that arrives
  after the end, fails the run.
