# Reviews

## 2027-01-09, of a74d5c3

### What I tried
- 4,000 random live runs of 400 steps, with requests, locks, surveys, stalls, and light and heavy
  grabs, judged by a separate model of the rail, the piles and the requests. Nothing was wrong.
- 2,000 simulated plants with outages and short timeouts. Every truck tipped, and all was burned.
- Odd JSON and CSV, a full disk, the worker piped into itself, SIGTERM while busy, a restart from
  the last report, a simulated year (10 s) and the largest pit. The slowest case was 200 hoppers
  with room and no waste on target, where one round of readings took 2.8 s.
- Grabs that are always light, or always heavy, by the same amount. That found both bugs.

### Bugs
Both use examples/plant.json with the `stock` given here, and `run` with these lines first:

    {"type":"level","hopper":2,"kg":18000}
    {"type":"level","hopper":11,"kg":18000}

Neither breaks a safety rule or loses a kilogram, and feeding still comes first.

**1. A pile isn't rested after a light grab if the load goes back on it, so mixing never ends.**

    "stock": [{"column":3,"row":2,"layers":[{"kg":20000,"heat":6500}]},
              {"column":4,"row":2,"layers":[{"kg":28000,"heat":11500}]}]

Order 1 is a grab of 4,000 kg for mixing, from column 4. Answer it, and the `drop` that follows:

    {"type":"grabbed","order":1,"kg":2000}
    {"type":"done","order":2}

- Right: no grab from that pile for two minutes. NOTES.md leaves it alone that long "or until new
  waste lands on it", and its own load isn't new waste. SPEC.md has the worker adjust when a grab
  comes back light, and README.md says that mixing ends.
- Seen: order 2 drops the load back on column 4, and order 3 is the same grab again, at once. With
  the same answers I stopped it after 1,000 grabs, with both piles' weights and heats unchanged.
  With full grabs it's done in 5 orders.
- `simulate` shows it too: with that plant, no trucks and `--burn 0 --light 100 --stall 0`, there
  are 1,846 grabs for mixing in a day. With half-weight grabs, 10 of 100 random pits of wet and dry
  piles were still at it after 3,000 orders. A requested grab that's light and goes back on its
  pile loses its rest in the same way.

**2. A slightly heavy grab is put back and taken again without end.**

    "stock": [{"column":2,"row":2,"layers":[{"kg":20000,"heat":7000}]},
              {"column":3,"row":2,"layers":[{"kg":26000,"heat":12000}]}]

Order 1 is a grab of 4,000 kg for mixing, from column 2. Answer each `grab` with `"kg":4001`, and
each `drop` with `done`.

- Right: the piles get mixed, or the crane gives up and parks. README.md says that mixing ends and
  that heavy grabs are worked around.
- Seen: each load is dropped back on column 2, and the same grab is ordered again. After 1,000
  grabs nothing was mixed, there was no alarm, and the report had `"mix_grabs":1000`. With 4,000 kg
  it's done in 3 orders. With grabs 5% heavy, 2 of 100 random pits never came to rest.

### For the owner to decide
I saw each of these. All but the third are named in README.md or NOTES.md.
1. **A restart says `safe` for a locked crane, wherever it is.** I locked a crane that was overdue
   out on the rail, so it had no `safe`, and restarted with the report's `locked`. Its `safe` came
   at once. In another such start, the other crane was sent over columns 2 to 13, where people may
   be working on a stalled one. You accepted how restarts work before there were locks.
2. **A `safe` doesn't say which lock it's for.** Send `lock` for door 4, `unlock`, an arrival and
   `lock` again, without waiting for answers. The first lock's `safe` is followed by a `tip` at door
   4, and whoever sent the second lock could take that `safe` for theirs.
3. **A door can open in the way of an empty hopper.** NOTES.md says that none opens while a truck
   keeps an idle crane from a low hopper. But the crane is told to park, and one opens in that same
   answer. Use doors 4 and 6, lock east, and have one pile at column 5. Hopper 2 reads 14,000,
   trucks A and B arrive, order 1 is grabbed, hopper 11 reads 0, and order 2 is done. B gets door 4,
   and hopper 11 waits for B as well as A. I couldn't make the wait go on for good.
4. **A request can wait for good, and the operator isn't told.** One unread hopper holds up every
   request. So does a low hopper that no crane can reach, such as one beneath a stalled crane, even
   with the other crane idle beside the pile. This is the open question in NOTES.md.
5. **A `tipped` goes by the name alone.** If it comes from a refused second truck A, a crane is sent
   beneath the first A's door at once. You chose to leave `tipped` unchanged.
6. **A crane whose grab is refused as too heavy isn't safe until it answers again,** even if it's
   locked, and it keeps its stretch meanwhile.

These are as you accepted them: a broken grab keeps getting the work while its hopper is empty, a
heavy grab overfills a low hopper, and the last report's `stock` leaves out what's in the grabs.

## 2027-01-09, of af09bc0

The code is as it was in the review above, whose bugs and gaps I didn't try again. I looked at the
worker's own choices of hopper and pile, and at the live clock.

### What I tried
- 50 example days, replayed against a separate model of the layers and the hoppers. The kilograms
  fed agreed, and so did the mean heat, to within 1 kJ/kg.
- 3,000 simulated plants of 4 to 24 columns, with up to 4 hoppers and 8 doors, sorted by how long
  their hoppers were empty and their trucks waited. None failed. And 600 random pits, mixed until
  the cranes stopped.
- Times such as `6:09` and `9999999:00:00`, CSV with no header or an odd one, repeated JSON fields,
  a line of 100 MB, 20,000 waiting trucks, SIGSTOP, SIGHUP, SIGTERM in the middle of a line and with
  the output blocked, and a crane off course with the input still open. Nothing was wrong.

### Bugs
Each uses `run` and examples/plant.json, with the settings given here. None breaks a safety rule or
loses a kilogram.

**1. A well-filled hopper is fed off-target waste that was grabbed for the other hopper.**

    "stock": [{"column":10,"row":2,"layers":[{"kg":4000,"heat":5000}]}]

    {"type":"level","hopper":11,"kg":14000}
    {"type":"level","hopper":2,"kg":6000}
    {"type":"grabbed","order":1,"kg":4000}
    {"type":"done","order":2}

- Right: order 2 feeds hopper 2. Order 1 was for it, with the rail from 2 to 13, and nothing has
  changed since. Hopper 11 is two thirds of the way to its maximum, and NOTES.md says that such a
  hopper "only gets new grabs that are on target". With hopper 2 full, this pile is left alone.
- Seen: order 2 feeds hopper 11, which reports `"mean_heat":5000` and `"on_target_percent":0`.
  Hopper 2 stays at its minimum and gets nothing. With hopper 11 at 14,001, it goes to hopper 2.
- The README's example day does it in 4 of 202 feeds. With `--trace`, order 260 is a grab for hopper
  2, and order 261 takes that load, of about 12,200 kJ/kg, to hopper 11, which holds 13,621 kg.

**2. One wet pile that can't be mixed stops the mixing of others.**

    "stock": [{"column":1,"row":2,"layers":[{"kg":28000,"heat":8500}]},
              {"column":11,"row":2,"layers":[{"kg":28000,"heat":8600}]},
              {"column":12,"row":2,"layers":[{"kg":12000,"heat":13000}]}]

    {"type":"level","hopper":2,"kg":18000}
    {"type":"level","hopper":11,"kg":18000}

- Right: a grab for mixing from column 11 to column 12. SPEC.md has the worker mix wet waste with
  dry, and these two are side by side, both off target, with both cranes idle. Without the pile at
  column 1 that's order 1, and two grabs bring the top of column 12 to about 9,800.
- Seen: no order. A simulated day with no trucks and `--burn 0 --light 0 --stall 0` has no grab for
  mixing, and ends with the piles as they were.
- It's rare in a small pit. Of 200 random pits of 40 columns, 7 came to rest with neighbours that
  the worker mixes when they're alone. None did with 12 or 24 columns.

**3. A reading that comes in the second that it would be overdue still raises an alarm, if another
hopper's comes just before it.** This one is minor.

Use `"level_timeout_s": 9` and no stock. Half a second after the start, send the two `level` lines
of bug 2 together, and send them again 9.8 s later.

- Right: no alarm. NOTES.md says that "a reading that comes in the very second that it would be
  overdue raises no alarm". `simulate`, which reads both every 10 s, raises none with that timeout.
- Seen: `hopper_overdue` for hopper 11, and none for hopper 2, which was read at the same times.
  The alarm goes to whichever is sent second.

### For the owner to decide
I saw each of these. The last two are named in README.md or NOTES.md.
1. **An empty hopper can wait behind one that still has waste.** Of two low hoppers, the one that's
   more kilograms below its minimum is fed first, and no page says so. Give hopper 2 a `min_kg` of
   14,000, have no stock, and send a truck of 9,000 kg every 36 minutes. In a simulated day, hopper
   11 is empty for 21.6 hours and hopper 2 for 2 minutes. With equal minimums it's 11.9 and 9.7
   hours. Should a shortage be shared?
2. **A grab of ten times `grab_kg` is believed, with no alarm, and can't be taken back.** Read
   hopper 2 as 14,000, and answer order 1 with `"kg":40000`. Two whole piles go off the books, one
   of them two columns away. The crane parks with a load that fits nowhere, and if it's locked it
   gets no `safe`, with no word of why. In one run it was then sent to feed all 40,000 kg to a low
   hopper that holds 18,000. Surveys can put the piles right, but not the load.
3. **Two stuck trucks can starve a hopper that's two columns from the waste.** With doors 1 and 5
   overdue, west at the empty hopper 2, and east above 20,000 kg at column 4, nothing is ordered.
   The trucks get their alarms, but nothing says that the hopper can't be fed.
