# bunker

This program directs the two cranes in the pit of a waste-to-energy plant. Trucks tip waste into the
pit all day, some of it wet and some dry, and the furnaces need a steady supply with an even heat
value. The program, which this page calls the *worker*, gives each truck a door, has the cranes
clear its load, mixes wet waste with dry and keeps each furnace's hopper fed. It works around light
grabs, stalled cranes and whatever is locked out. It reports how well the furnaces were fed, how
long the trucks waited and what's left in the pit.

It has two commands. `run` directs a real plant, and `simulate` tries a day of trucks in a simulated
one. Build it with `stet build`, which makes tmp/main. `--help` lists each command's options.

## Directing a plant
The plant tells the worker what has happened, a line at a time, and the worker answers with orders.
Here a hopper is nearly empty, a crane reports its grab, and a truck arrives:

    printf '%s\n' \
      '{"type":"level","hopper":2,"kg":1000}' \
      '{"type":"grabbed","order":1,"kg":3900}' \
      '{"type":"arrived","truck":"A","kg":8000,"heat":7000}' |
      tmp/main run examples/plant.json | grep -v '"report"'

The worker answers:

    {"type":"grab","order":1,"crane":"west","column":1,"row":4,"kg":4000,"purpose":"feed","rail":{"from":0,"to":2}}
    {"type":"feed","order":2,"crane":"west","column":2,"rail":{"from":1,"to":2}}
    {"type":"tip","truck":"A","door":4}

The hopper at column 2 has 1,000 kg, which is below its minimum. So the west crane is told to grab
4,000 kg from the pile at column 1, row 4, and to stay between columns 0 and 2 of the rail. The grab
weighs 3,900 kg, and the crane is told to feed it to the hopper. Truck A gets the door at column 4,
which is clear of both cranes. The `grep` hides the long report that ends every run.
[Running live](#running-live) lists all of the lines.

## Simulating a day
This plays a day of 80 trucks in the same plant:

    tmp/main simulate examples/plant.json examples/trucks.csv

It prints:

    After 24:00:00

    Hopper 2: fed 356,440 kg
      9,946 ± 633 kJ/kg, 94% on target
      below its minimum for 0:00:00, empty for 0:00:00
    Hopper 11: fed 357,699 kg
      9,972 ± 642 kJ/kg, 95% on target
      below its minimum for 0:00:00, empty for 0:00:00
    Trucks: 80 tipped, 0 tipping, 0 waiting, 0 left without tipping
      mean wait 0:00:02, longest 0:01:08
    Grabs: 206 to feed, 228 to clear, 111 to mix
      59 came back light, 14 stalls
    Received 989,200 kg = 714,139 fed + 0 in grabs + 275,061 in the pit

    Left in the pit, as tonnes @ MJ/kg
    column          trench           row 2           row 3           row 4
         3               -      7.1 @ 10.3               -      1.9 @ 10.1
         4               -      8.3 @  9.4     29.6 @ 10.1      2.2 @  9.3
         5               -     29.9 @ 11.4      3.1 @ 10.1               -
         6               -     23.1 @ 10.4     29.4 @ 10.5     21.9 @ 10.7
         7               -     29.7 @ 10.6     29.7 @  9.6     29.4 @  9.6
         8               -     15.7 @ 10.5     14.3 @ 11.0               -

- The hopper at column 2 was fed 356,440 kg. Its mean heat value was 9,946 kJ/kg, with a standard
  deviation of 633, and 94% of those kilograms were on target. It never ran low or empty.
- All 80 trucks tipped. They waited 2 seconds for a door on average, and 68 at most.
- The cranes took 206 grabs for the hoppers, 228 to clear the trucks' loads and 111 to mix. Of
  those, 59 were light, and a crane stalled 14 times.
- The 989,200 kg that were received are the trucks' loads and the 240,000 kg that the pit began
  with. All of it has been fed, is in a grab or is still in the pit.
- The table has each pile that's left. The one at column 3, row 2 weighs 7.1 tonnes, and its mean
  heat value is 10.3 MJ/kg, or about 10,300 kJ/kg.

To see every order on a bad day, add `--light 30 --stall 10 --trace`. Then 30% of the grabs come
back light, and a crane stalls in 10% of the orders.

The trucks file is a CSV with a row for each truck, in any order:

    truck,arrives,kg,heat
    trade-1,6:09:00,9900,13600

`truck` is its name, and `arrives` is the hours, minutes and seconds since the start. `kg` is what
its load weighs, and `heat` is that load's estimated heat value in kJ/kg. A truck that arrives after
the end, or that the worker refuses, fails the run.

## How it decides
The pit is a grid of piles. Its first row is the *trench*, where the trucks tip, and the other rows
are *storage*. A hopper is *low* when it's below its minimum. Waste is *on target* when its heat
value is within `heat_tolerance` of `target_heat`.

The worker can't see the pit, so it keeps *books*. They're its own record of each pile's layers,
each crane's load and each hopper's level, worked out from what the plant has told it. They can
drift from the truth, and a *survey*, in which the plant weighs a pile, puts that pile right.

A grab is *light* if it weighs under three quarters of what was ordered. Its pile then *rests*,
which means that the worker doesn't choose it for a grab. A rest usually lasts for two minutes, and
ends sooner if new waste lands on the pile.

The worker takes its work in this order: it feeds a low hopper, puts down a held load, gives out
doors, takes a grab that the operator asked for, tops up a hopper that has room for a full grab,
clears the trench, mixes, and parks a crane that has nothing to do.

### Where a load goes
A crane takes its load to the first of these that it can get to. A hopper doesn't count while it's
locked, or while the other crane is on its way to feed it.
1. A low hopper takes any load, whatever it was grabbed for.
2. A load that was grabbed for a hopper goes to that hopper, if it has room or is empty.
3. Failing that, such a load goes to the nearest other hopper with room. But an off-target load
   passes over one that's more than a third of the way from its minimum to its maximum.
4. Otherwise it goes to storage, on the pile with room where it would blend nearest to the target.
   Each column of travel counts as 100 kJ/kg against a pile. This may be the pile that it came from.
5. If storage has no room, it goes to the nearest hopper that has. If none has, the crane keeps it.

NOTES.md has the finer rules.

## The plant file
The plant file describes the bunker, as examples/plant.json does. Weights are in kg, and heat values
are in kJ/kg.

    rail     0   1   2   3   4   5   6   7   8   9  10  11  12  13
           bay             door    door door   door            bay
    row 1        .   .   .   .   .   .   .   .   .   .   .   .      the trench
    rows 2-4     .   .   .   .   .   .   .   .   .   .   .   .      storage
                   hopper                             hopper

| Setting | Meaning |
|-|-|
| `columns`, `rows` | The grid, up to 200 by 50. A column is at least as wide as a crane |
| `pile_kg`, `grab_kg` | What a cell and a grab hold, up to 100,000,000 |
| `doors` | The doors' columns. A door or a hopper is known by its column |
| `hoppers` | Each one's `column`, `min_kg` and `max_kg` |
| `target_heat`, `heat_tolerance` | What the furnaces want |
| `order_timeout_s`, `tipping_timeout_s` | When a crane or a truck is overdue: 300 and 900 by default |
| `level_timeout_s` | When a hopper's reading is overdue: 1 to 86,400, and 300 by default |
| `stock` | The piles at the start, with layers from the floor up. A JSON report has the same field |
| `locked` | What starts locked, as in `[{"crane":"west"},{"door":3}]`. A JSON report has this too. An entry that would be refused makes it a bad file |

## Running live
Connect the plant to the standard input and output of `run`. Start it with both cranes empty and in
their bays, and no truck at a door. Each line in or out is a JSON object with a `type`.

| The plant sends | With | When |
|-|-|-|
| `level` | `hopper`, `kg` | A hopper is measured. Send these regularly |
| `arrived` | `truck`, `kg`, `heat` | A truck wants a door |
| `tipped` | `truck` | It has tipped and gone |
| `left` | `truck`, and `door` if it was given one | It has gone without tipping |
| `grabbed` | `order`, `kg` | A `grab` is done, and this is its weight |
| `done` | `order` | A `drop`, `feed` or `park` is done |
| `stalled` | `order`, `column` | The crane has given up the order, and holds what it held before |
| `recovered` | `crane` | It can work again |
| `surveyed` | `column`, `row`, `kg` | This is what that pile really weighs |
| `lock`, `unlock` | one of `hopper`, `door` and `crane` | It's to be taken out of service, or put back |
| `mix` | `column`, `row` | The operator wants one grab from that pile |

| The worker sends | With |
|-|-|
| `grab`, `drop`, `feed`, `park` | `order`, `crane` (`west` or `east`), `column`, and `rail`, the stretch that it has to stay in. A `drop` adds `row`, and a `grab` adds `row`, `kg` and `purpose` |
| `tip` | `truck`, `door` |
| `crane_overdue`, `truck_overdue` | `order` and `crane`, or `truck` and `door` |
| `hopper_overdue` | `hopper` |
| `safe` | `hopper`, `door` or `crane`. People may go in |
| `refused` | `line`, `reason`. That line has changed nothing |
| `report` | The figures so far, every 15 minutes and at the end |

An order stays open if its answer is refused, so answer it again. Send nothing more about a truck
whose arrival was refused: a `left` with no door still removes a waiting truck of that name, and a
`tipped` goes by the name alone. A `left` is refused if it lacks the truck's door, gives another, or
gives one for a truck that's waiting. So if a `left` crosses with its truck's `tip`, send it again
with the door.

Once more than `level_timeout_s` has passed since a hopper's last reading, or since the start if it
has had none, the worker sends one `hopper_overdue`. No grab is ordered for mixing until that hopper
is read again. It's still fed by its last reading and what it has had since.

Wet loads drain, so survey the piles now and then, or waste that isn't there will shut the doors. A
loss comes off the pile's layers from the floor up. A gain is added to its floor layer, and a bare
pile gets one layer at `target_heat`. A survey is refused if there's no such pile, if it's over
`pile_kg`, or while a truck has the door above that pile or an open `grab` or `drop` names it.

A grab may outweigh the whole pit by up to `grab_kg`, and a heavier one is refused. It empties the
pit's books. The surplus has the heat of the rest of the load, or `target_heat` if there's no rest.

Such a surplus, and a survey's gain or loss, count in `received_kg`. A JSON report's `balance` ends
with `corrected_kg`, their signed sum, unless that's 0.

It stops at the end of its input, Ctrl-C or SIGTERM. It exits with 1 if it refused a line, 2 for a
bad option or file, 3 if its output was lost, and 4 if a crane reported a stall outside its stretch.

## Having a pile mixed
Heat values are estimates, so if a pile looks sodden or lumpy, ask for a grab from it:

    {"type":"mix","column":3,"row":2}

That's refused if there's no such pile, or if it's in the trench, empty or already asked for.
Otherwise it's the next grab of a crane that's free and can get there, even if the pile is on target
or resting, or trucks are waiting. Held loads are still put down, and doors given out, first. The
oldest request that such a crane can get to goes first, to the nearer crane, or west on a tie.

**A low hopper still comes before mixing.** So a request waits, with no message, while any unlocked
hopper is below its minimum, is overdue or hasn't been read. Other work goes on meanwhile.

The order is a `grab` with the purpose `mix`, for a full grab or the whole pile if that's less, and
its stretch runs just from the crane to the pile. Its load is put down [as any other
is](#where-a-load-goes), which may be on the same pile. A request ends when its grab is ordered,
even if that stalls or comes back light, and with no message if its pile becomes empty. Reports and
the plant file don't list requests, so a restart forgets them. The simulated plant makes none.

## Locking out a hopper, a door or a crane
A lock takes effect at once, but recalls no order or truck, so **wait for its `safe`**. Each lock
gets one, unless it's lifted first. They come after any alarms and before new orders and tips, in
the order of locking. A `safe` doesn't say which lock it's for, so if you unlock and lock again at
once, one that's already on its way is for the old lock.

| Locked | What changes | It's safe once |
|-|-|-|
| A hopper | It gets no new `feed` or grab, and its readings are ignored. It holds up nothing, raises no alarm and adds no low or empty time. Once unlocked, it counts as never read, and its timeout starts afresh | no `feed` to it is open |
| A door | No truck is given it. Cranes still pass beneath it and clear its pile | no truck has it |
| A crane | It gets no new grab, puts down any load and parks. Once it's safe it keeps its column, and gets no order until it's unlocked, even after `recovered` | it stands in its bay with no order and no load, or is stalled anywhere |

A `lock` or an `unlock` is refused if it names none or several, if there's no such hopper or door,
or if that's already locked or isn't locked. Reports list what's locked, in the order of locking.
To keep the locks over a restart, copy the last report's `locked` into the plant file. **A restart
takes even a locked crane to be empty and in its bay,** so one that stalled has to be moved there.

To try an outage first, give `simulate` a CSV with `--outages FILE`:

    what,from,until
    hopper 2,8:00:00,12:00:00
    crane west,6:00:00,30:00:00

The plant sends `lock` at `from` and `unlock` at `until`, which may lie past the end. A locked
hopper's furnace burns on until the hopper is empty. A row that's malformed or doesn't end after it
begins, or a lock that's refused, fails the run with exit code 2.

## Limits
- Of two low hoppers, the one that's more kilograms below its minimum goes first. So with unequal
  minimums, a shortage isn't shared.
- Doors don't wait for a crane that's putting a load in storage. So a door can open in that crane's
  way to a low hopper, which then waits for the truck to tip.
- A mistyped grab weight is believed, and the load can't be corrected. Surveys only put the piles
  right.
- A live reading that comes in the second that it's overdue may still raise an alarm.

## What's proved
A proved rule has been checked by the compiler for every plant and every run of events, and not just
for the ones that someone thought to try. These are the main ones:
- The worker never sends the two cranes into the same stretch of rail, or sends a crane beneath a
  door where it has told a truck to tip.
- Once it has said that a locked hopper, door or crane is safe, that hopper gets no feed, that door
  no truck and that crane no order, until it's unlocked.
- It orders no grab for mixing while its books have an unlocked hopper below its minimum.
- It gives trucks their doors in the order that they arrived.
- Its books never lose a kilogram. What was received equals what has been fed, is held in grabs and
  is left in the pit.

These are about the worker's orders and its books. They can't stop a crane or a truck that disobeys,
or put right a wrong weight. How evenly the furnaces are fed, how long trucks wait, and that all of
the work gets done in the end are only tested.

The rest of this section is the full account. It's all proved of the controller, the part of the
program that enters events in the books and decides what to send. Its *turn* is when it's asked for
all that's due. The rules are in src/ledger.stet, what must never happen is in src/harms.stet, and
what a turn can't leave undone is in src/duties.stet.

**Safety**
- A crane keeps its whole stretch until it answers that order, overdue or not, and then the column
  where it stands. The other crane is never sent into either, and no truck is told to tip there.
- No crane is sent beneath a door from when a truck is told to tip there until a `tipped` with
  its name, or a `left` with its name and that door. No other truck gets that door.
- An order goes only to a crane that has none and isn't stalled, its way lies in its stretch, and
  its number is new.

**Locks**
- From a `safe` until its unlock, that hopper has no open `feed`, that door has no truck, and that
  crane has no order.
- While it's locked, a hopper gets no new `feed` or grab, a door no new truck and a crane no new
  grab.
- By the end of a turn, every lock that has become safe has had its `safe`. None gets a second, and
  those that are due together go in the order of locking.
- A report lists just what's locked, in that order.
- Whatever is locked, the duties below to feed a low hopper and to give a truck a door hold for the
  rest of the plant.

**Feeding.** A hopper here is one that's unlocked, and an unlock wipes its reading.
- No grab is ordered for mixing until every hopper has been read, while any reading is overdue, or
  while a hopper is below its minimum by its last reading and what it has been fed since. A grab is
  then only for a hopper, or to clear the trench.
- By the end of a turn, every overdue reading has had its alarm. There's no alarm before a reading
  is overdue, and no second one until the hopper has been read again.
- If no working crane is on its way to a low hopper, and an idle one has a clear way to it and to
  some waste, the next order is a `feed` or a grab for a low hopper. That such a grab goes to a pile
  with waste in it is only tested. A pile that's resting after a light grab doesn't count, until its
  time is up. Nor does a locked crane, unless it holds a load and isn't yet safe.
- If an idle or parking crane will have such a way once the tipping trucks have gone and the other
  crane has drawn back, no door opens, and no grab is ordered but for a low hopper. This doesn't
  cover waiting for a crane that's stalled, overdue or safe, or for an overdue truck.
- If a load was grabbed for a hopper that has room for it, and its crane has a clear way there, any
  order that the crane gets is to feed that hopper or a low one. The exception is a hopper that the
  other crane is already on its way to feed.

**Requests to mix.** The rules on feeding hold for these grabs too.
- A request waits until a grab for mixing is ordered from its pile, or the books have that pile
  empty, and no longer. The pile is then owed no grab until it's asked for again.
- If the hoppers allow mixing, and an idle, empty, unlocked crane has a clear way to a pile that's
  asked for, the next thing ordered is a `drop`, a `feed`, a `tip` or the oldest such request's
  grab. No turn ends while there's such a request.
- That grab goes to the nearer such crane, or west on a tie, with the weight and stretch above.

**Kilograms**
- Kilograms received equal kilograms fed, held in grabs and left in the pit. Received less corrected
  is the opening stock and what the trucks that tipped weighed on arrival, and a crane holds what
  its grab weighed.
- Corrected is the sum of the surveys' gains and losses, and of what grabs weighed beyond the whole
  pit. Nothing else is written off. A grab of up to `grab_kg` is never refused for its weight.
- A tipped or dropped load is added to its own pile alone, and a survey sets the weight of its own
  alone. A grab comes from its own pile, and only what that lacks from others.
- A report has those totals and each hopper's kilograms, and its piles add up to what's in the pit.

**Trucks**
- Trucks get doors in the order that they arrived, and only where the load fits beneath, by the
  books.
- A turn doesn't leave the first truck waiting if there's a free door where it fits. A door is free
  if it's unlocked, has no truck, and isn't above a crane or its stretch. If an unlocked hopper is
  low, the truck may wait, but only while some order or tipping is under way and not yet overdue.

**Lines in and out**
- An event is refused just when it doesn't fit the plant file or what has been said before, or asks
  to mix a pile that the books have empty. It then changes nothing.
- The live worker either books a line that isn't blank, or refuses it by its number. Whatever the
  controller then decides becomes messages, in order, each of the right kind and with every field.
- Once a crane has reported a stall outside its stretch, nothing more is ordered.

### Where the proofs stop
- They're about what's said. They rely on cranes and trucks doing as they're told, on true weights,
  readings and names, and on the start that's described above.
- That the controller gets its turns is only tested. The live worker gives it one after each line,
  and each second while none comes. Without them, no order, alarm or `safe` would be sent.
- The promises to feed, to give doors and to serve requests go by the controller's own record of
  what's overdue, which piles are resting and what each load was grabbed for. What goes in that
  record is only tested.
- The proofs begin at a line that has been read and end at a message, before it's written as JSON.
  The `simulate` command shares the controller's proofs, but its own loop and its plant have none.
- They cover calls that return. Overflow, indexes and a few other conditions, such as that only a
  hopper is fed, are checked at run time, and a failure stops the program.

## What's only tested
The tests check each of these, but nothing proves them.
- All of the work gets done in the end: every truck tips, mixing ends, and light grabs, heavy grabs
  and stalls are worked around. Generated plants of up to 5 columns, with any size of grab, piles of
  up to 3 grabs, varied hoppers, stock and timeouts, are run until all of their waste is burned, and
  judged by the simulated plant's own positions and weights. They're also run with piles on the
  books that aren't really there, and with surveys after loads that weigh from nothing to twice what
  the books were told.
- A grab whose load was put back isn't repeated, and the cranes stop in the end if all grabs are
  heavy, or up to half light, by the same share. Random runs of a plant of 6 columns are judged by
  the test's own record of each load, which also checks where off-target loads go.
- The pile to be mixed is the furthest off target of those that can be. The choice is compared with
  a search of every pair of piles, in generated pits of 16 columns.
- A crane moves from beneath a door that a truck needs. Every layout of doors, stuck trucks and
  cranes in 5 columns is tried, with locked cranes too.
- A lock stops no other work, beyond the two duties that are proved. Generated plants burn all of
  their waste through outages, and with all but one hopper, door and crane locked for good. One with
  a locked hopper and door gives the same orders as one that lacks them.
- A locked crane puts down its load and parks, and a `safe` comes between the alarms and the orders.
- A locked hopper adds no low or empty time, and a bad entry in `locked` or a bad outage is refused.
- A request that no crane can get to holds up no other work, in every layout of 5 columns. Held
  loads and doors come before a request.
- The worker adds no grab of its own for a request. In generated plants where all is on target, each
  request gets just one, through light grabs and stalls, unless its pile is emptied or both cranes
  are stuck with loads. Others burn all of their waste, whatever is asked for.
- No pile ends up over `pile_kg`, and only a heavy grab puts a hopper over `max_kg`.
- The rest of the work goes in the order above, and the worker chooses its doors, piles and cranes
  as this page and NOTES.md say.
- Cranes and trucks become overdue on time, and the right piles rest for the right time.
- Each pile of the opening stock, and of a report, is in its own cell. The totals are proved.
- A survey changes the right layers, and a refusal gives the right reason.
- Heat values, feed quality and waits are worked out correctly, and the text and JSON that go in and
  out are read and written correctly.
- The live worker's tasks carry lines in and messages out, and it heeds its clock and signals.

## Finding your way in the code
src/bunker.stet enters each event in the books, src/planner.stet decides which kind of work comes
next, and src/jobs.stet finds the best way to do it. To see how the worker behaves, read the tests
in src/talks/. Each is a whole run, line by line, and there's a file for each subject.
