# Notes

## Open questions about the spec
- **How does the worker reach the plant?** SPEC.md doesn't say. It reads events and writes orders as
  lines of JSON, and has a simulated plant for trying it out.
- **Is a crane that only passes a door "beneath" it?** Taken as yes, since the bridge spans the pit.
  So a tipping truck closes the rail at its column.
- **Does a low hopper stop a mix that has begun?** An order that was sent isn't recalled. But no new
  grab is taken for mixing, and a grab that's already full goes to the hopper if it can.
- **Is the waste that's in the pit at the start "received"?** Taken as yes, or the kilograms
  couldn't balance.

## Rules that must always hold
1. The two cranes are never sent into overlapping stretches of rail.
2. A crane is never sent beneath a door where a truck is tipping, and no truck is told to tip above
   a crane.
3. A hopper below its minimum comes before mixing.
4. Kilograms received equal kilograms fed, held in grabs and left in the pit.
5. Trucks get doors in the order that they arrived, and only where their load fits.
6. A light grab or a stalled crane doesn't stop the work that can still be done.
