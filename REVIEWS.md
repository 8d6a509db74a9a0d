# Reviews

## 2027-01-09, of a74d5c3

### What I tried
- 4,000 random live runs of 400 steps, with requests, locks, surveys, stalls, and light and heavy
  grabs, judged by a separate model of the rail, the piles and the requests. Nothing was wrong.
- 2,000 simulated plants with outages and short timeouts. Every truck tipped, and all was burned.
- Odd JSON and CSV, a full disk, the worker piped into itself, SIGTERM while busy, a restart from
  the last report, a simulated year (10 s) and the largest pit. The slowest case was 200 hoppers
  with room and no waste on target, where one round of readings took 2.8 s.
- Grabs that are always light, or always heavy, by the same amount. That found both bugs.

### Bugs
Both use examples/plant.json with the `stock` given here, and `run` with these lines first:

    {"type":"level","hopper":2,"kg":18000}
    {"type":"level","hopper":11,"kg":18000}

Neither breaks a safety rule or loses a kilogram, and feeding still comes first.

**1. A pile isn't rested after a light grab if the load goes back on it, so mixing never ends.**

    "stock": [{"column":3,"row":2,"layers":[{"kg":20000,"heat":6500}]},
              {"column":4,"row":2,"layers":[{"kg":28000,"heat":11500}]}]

Order 1 is a grab of 4,000 kg for mixing, from column 4. Answer it, and the `drop` that follows:

    {"type":"grabbed","order":1,"kg":2000}
    {"type":"done","order":2}

- Right: no grab from that pile for two minutes. NOTES.md leaves it alone that long "or until new
  waste lands on it", and its own load isn't new waste. SPEC.md has the worker adjust when a grab
  comes back light, and README.md says that mixing ends.
- Seen: order 2 drops the load back on column 4, and order 3 is the same grab again, at once. With
  the same answers I stopped it after 1,000 grabs, with both piles' weights and heats unchanged.
  With full grabs it's done in 5 orders.
- `simulate` shows it too: with that plant, no trucks and `--burn 0 --light 100 --stall 0`, there
  are 1,846 grabs for mixing in a day. With half-weight grabs, 10 of 100 random pits of wet and dry
  piles were still at it after 3,000 orders. A requested grab that's light and goes back on its
  pile loses its rest in the same way.

**2. A slightly heavy grab is put back and taken again without end.**

    "stock": [{"column":2,"row":2,"layers":[{"kg":20000,"heat":7000}]},
              {"column":3,"row":2,"layers":[{"kg":26000,"heat":12000}]}]

Order 1 is a grab of 4,000 kg for mixing, from column 2. Answer each `grab` with `"kg":4001`, and
each `drop` with `done`.

- Right: the piles get mixed, or the crane gives up and parks. README.md says that mixing ends and
  that heavy grabs are worked around.
- Seen: each load is dropped back on column 2, and the same grab is ordered again. After 1,000
  grabs nothing was mixed, there was no alarm, and the report had `"mix_grabs":1000`. With 4,000 kg
  it's done in 3 orders. With grabs 5% heavy, 2 of 100 random pits never came to rest.

### For the owner to decide
I saw each of these. All but the third are named in README.md or NOTES.md.
1. **A restart says `safe` for a locked crane, wherever it is.** I locked a crane that was overdue
   out on the rail, so it had no `safe`, and restarted with the report's `locked`. Its `safe` came
   at once. In another such start, the other crane was sent over columns 2 to 13, where people may
   be working on a stalled one. You accepted how restarts work before there were locks.
2. **A `safe` doesn't say which lock it's for.** Send `lock` for door 4, `unlock`, an arrival and
   `lock` again, without waiting for answers. The first lock's `safe` is followed by a `tip` at door
   4, and whoever sent the second lock could take that `safe` for theirs.
3. **A door can open in the way of an empty hopper.** NOTES.md says that none opens while a truck
   keeps an idle crane from a low hopper. But the crane is told to park, and one opens in that same
   answer. Use doors 4 and 6, lock east, and have one pile at column 5. Hopper 2 reads 14,000,
   trucks A and B arrive, order 1 is grabbed, hopper 11 reads 0, and order 2 is done. B gets door 4,
   and hopper 11 waits for B as well as A. I couldn't make the wait go on for good.
4. **A request can wait for good, and the operator isn't told.** One unread hopper holds up every
   request. So does a low hopper that no crane can reach, such as one beneath a stalled crane, even
   with the other crane idle beside the pile. This is the open question in NOTES.md.
5. **A `tipped` goes by the name alone.** If it comes from a refused second truck A, a crane is sent
   beneath the first A's door at once. You chose to leave `tipped` unchanged.
6. **A crane whose grab is refused as too heavy isn't safe until it answers again,** even if it's
   locked, and it keeps its stretch meanwhile.

These are as you accepted them: a broken grab keeps getting the work while its hopper is empty, a
heavy grab overfills a low hopper, and the last report's `stock` leaves out what's in the grabs.
