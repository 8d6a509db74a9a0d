# bunker

Directs the two cranes of a waste-to-energy plant. It gives arriving trucks their doors, clears
their loads, mixes wet waste with dry and keeps the furnaces' hoppers fed, and it works around light
grabs, stalled cranes and whatever is locked out. It reports feed quality, truck waits and what's
left in the pit.

`stet build` makes tmp/main. To play a day of trucks in a simulated plant, and then to see every
order on a bad day:

    tmp/main simulate examples/plant.json examples/trucks.csv
    tmp/main simulate examples/plant.json examples/trucks.csv --light 30 --stall 10 --trace

To run it live, connect the plant to its standard input and output:

    echo '{"type":"level","hopper":2,"kg":1000}' | tmp/main run examples/plant.json

`--help` lists each command's options.

## The plant file
See examples/plant.json. Weights are in kg, and heat values in kJ/kg.

    rail     0   1   2   3   4   5   6   7   8   9  10  11  12  13
           bay             door    door door   door            bay
    row 1        .   .   .   .   .   .   .   .   .   .   .   .      the trench
    rows 2-4     .   .   .   .   .   .   .   .   .   .   .   .      storage
                   hopper                             hopper

| Setting | Meaning |
|-|-|
| `columns`, `rows` | The grid, up to 200 by 50. A column is at least as wide as a crane |
| `pile_kg`, `grab_kg` | What a cell and a grab hold, up to 100,000,000 |
| `doors` | The doors' columns. A door or a hopper is known by its column |
| `hoppers` | Each one's `column`, `min_kg` and `max_kg` |
| `target_heat`, `heat_tolerance` | What the furnaces want |
| `order_timeout_s`, `tipping_timeout_s` | When a crane or a truck is overdue: 300 and 900 by default |
| `level_timeout_s` | When a hopper's reading is overdue: 1 to 86,400, and 300 by default |
| `stock` | The piles at the start, with layers from the floor up. A JSON report has the same field |
| `locked` | What starts locked, as in `[{"crane":"west"},{"door":3}]`. A JSON report has this too. An entry that would be refused makes it a bad file |

## Running live
Start it with both cranes empty and in their bays, and no truck at a door. Each line in or out is a
JSON object with a `type`.

| The plant sends | With | When |
|-|-|-|
| `level` | `hopper`, `kg` | A hopper is measured. Send these regularly |
| `arrived` | `truck`, `kg`, `heat` | A truck wants a door |
| `tipped` | `truck` | It has tipped and gone |
| `left` | `truck`, and `door` if it was given one | It has gone without tipping |
| `grabbed` | `order`, `kg` | A `grab` is done, and this is its weight |
| `done` | `order` | A `drop`, `feed` or `park` is done |
| `stalled` | `order`, `column` | The crane has given up the order, and holds what it held before |
| `recovered` | `crane` | It can work again |
| `surveyed` | `column`, `row`, `kg` | This is what that pile really weighs |
| `lock`, `unlock` | one of `hopper`, `door` and `crane` | It's to be taken out of service, or put back |
| `mix` | `column`, `row` | The operator wants one grab from that pile |

| The worker sends | With |
|-|-|
| `grab`, `drop`, `feed`, `park` | `order`, `crane` (`west` or `east`), `column`, and `rail`, the stretch that it has to stay in. A `drop` adds `row`, and a `grab` adds `row`, `kg` and `purpose` |
| `tip` | `truck`, `door` |
| `crane_overdue`, `truck_overdue` | `order` and `crane`, or `truck` and `door` |
| `hopper_overdue` | `hopper` |
| `safe` | `hopper`, `door` or `crane`. People may go in |
| `refused` | `line`, `reason`. That line has changed nothing |
| `report` | The figures so far, every 15 minutes and at the end |

An order stays open if its answer is refused, so answer it again. Send nothing more about a truck
whose arrival was refused: a `left` with no door still removes a waiting truck of that name, and a
`tipped` goes by the name alone. A `left` is refused if it lacks the truck's door, gives another, or
gives one for a truck that's waiting. So if a `left` crosses with its truck's `tip`, send it again
with the door.

Once more than `level_timeout_s` has passed since a hopper's last reading, or since the start if it
has had none, the worker sends one `hopper_overdue`. No grab is ordered for mixing until that hopper
is read again. It's still fed by its last reading and what it has had since.

Wet loads drain, so survey the piles now and then, or waste that isn't there will shut the doors. A
loss comes off the pile's layers from the floor up. A gain is added to its floor layer, and a bare
pile gets one layer at `target_heat`. A survey is refused if there's no such pile, if it's over
`pile_kg`, or while a truck has the door above that pile or an open `grab` or `drop` names it.

A grab may outweigh the whole pit by up to `grab_kg`, and a heavier one is refused. It empties the
pit's books. The surplus has the heat of the rest of the load, or `target_heat` if there's no rest.

Such a surplus, and a survey's gain or loss, count in `received_kg`. A JSON report's `balance` ends
with `corrected_kg`, their signed sum, unless that's 0.

It stops at the end of its input, Ctrl-C or SIGTERM. It exits with 1 if it refused a line, 2 for a
bad option or file, 3 if its output was lost, and 4 if a crane reported a stall outside its stretch.

## Having a pile mixed
Heat values are estimates, so if a pile looks sodden or lumpy, ask for a grab from it:

    {"type":"mix","column":3,"row":2}

That's refused if there's no such pile, or if it's in the trench, empty or already asked for.
Otherwise it's the next grab of a crane that's free and can get there, even if the pile is on target
or resting, or trucks are waiting. Held loads are still put down, and doors given out, first. The
oldest request that such a crane can get to goes first, to the nearer crane, or west on a tie.

**A low hopper still comes before mixing.** So a request waits, with no message, while any unlocked
hopper is below its minimum, is overdue or hasn't been read. Other work goes on meanwhile.

The order is a `grab` with the purpose `mix`, for a full grab or the whole pile if that's less, and
its stretch runs just from the crane to the pile. Its load is put down by the usual rules, which may
be on the same pile. A request ends when its grab is ordered, even if that stalls or comes back
light, and with no message if its pile becomes empty. Reports and the plant file don't list
requests, so a restart forgets them. The simulated plant makes none.

## Locking out a hopper, a door or a crane
A lock takes effect at once, but recalls no order or truck, so **wait for its `safe`**. Each lock
gets one, unless it's lifted first. They come after any alarms and before new orders and tips, in
the order of locking. A `safe` doesn't say which lock it's for, so if you unlock and lock again at
once, one that's already on its way is for the old lock.

| Locked | What changes | It's safe once |
|-|-|-|
| A hopper | It gets no new `feed` or grab, and its readings are ignored. It holds up nothing, raises no alarm and adds no low or empty time. Once unlocked, it counts as never read, and its timeout starts afresh | no `feed` to it is open |
| A door | No truck is given it. Cranes still pass beneath it and clear its pile | no truck has it |
| A crane | It gets no new grab, puts down any load and parks. Once it's safe it keeps its column, and gets no order until it's unlocked, even after `recovered` | it stands in its bay with no order and no load, or is stalled anywhere |

A `lock` or an `unlock` is refused if it names none or several, if there's no such hopper or door,
or if that's already locked or isn't locked. Reports list what's locked, in the order of locking.
To keep the locks over a restart, copy the last report's `locked` into the plant file. **A restart
takes even a locked crane to be empty and in its bay,** so one that stalled has to be moved there.

To try an outage first, give `simulate` a CSV with `--outages FILE`:

    what,from,until
    hopper 2,8:00:00,12:00:00
    crane west,6:00:00,30:00:00

The plant sends `lock` at `from` and `unlock` at `until`, which may lie past the end. A locked
hopper's furnace burns on until the hopper is empty. A row that's malformed or doesn't end after it
begins, or a lock that's refused, fails the run with exit code 2.

## Limits
- Of two low hoppers, the one that's more kilograms below its minimum goes first. So with unequal
  minimums, a shortage isn't shared.
- Doors don't wait for a crane that's putting a load in storage. So a door can open in that crane's
  way to a low hopper, which then waits for the truck to tip.
- A mistyped grab weight is believed, and the load can't be corrected. Surveys only put the piles
  right.
- A live reading that comes in the second that it's overdue may still raise an alarm.

## What's proved
These hold for every plant and every run of events. They're proved of the controller, the part of
the program that books events and decides what to send. Its *turn* is when it's asked for all that's
due. The rules are in src/ledger.stet, what must never happen is in src/harms.stet, and what a turn
can't leave undone is in src/duties.stet.

**Safety**
- A crane keeps its whole stretch until it answers that order, overdue or not, and then the column
  where it stands. The other crane is never sent into either, and no truck is told to tip there.
- No crane is sent beneath a door from when a truck is told to tip there until a `tipped` with
  its name, or a `left` with its name and that door. No other truck gets that door.
- An order goes only to a crane that has none and isn't stalled, its way lies in its stretch, and
  its number is new.

**Locks**
- From a `safe` until its unlock, that hopper has no open `feed`, that door has no truck, and that
  crane has no order.
- While it's locked, a hopper gets no new `feed` or grab, a door no new truck and a crane no new
  grab.
- By the end of a turn, every lock that has become safe has had its `safe`. None gets a second, and
  those that are due together go in the order of locking.
- A report lists just what's locked, in that order.
- Whatever is locked, the duties below to feed a low hopper and to give a truck a door hold for the
  rest of the plant.

**Feeding.** A hopper here is one that's unlocked, and an unlock wipes its reading.
- No grab is ordered for mixing until every hopper has been read, while any reading is overdue, or
  while a hopper is below its minimum by its last reading and what it has been fed since. A grab is
  then only for a hopper, or to clear the trench.
- By the end of a turn, every overdue reading has had its alarm. There's no alarm before a reading
  is overdue, and no second one until the hopper has been read again.
- If no working crane is on its way to a low hopper, and an idle one has a clear way to it and to
  some waste, the next order is a `feed` or a grab for a low hopper. That such a grab goes to a pile
  with waste in it is only tested. A pile that's resting after a light grab doesn't count, until its
  time is up. Nor does a locked crane, unless it holds a load and isn't yet safe.
- If an idle or parking crane will have such a way once the tipping trucks have gone and the other
  crane has drawn back, no door opens, and no grab is ordered but for a low hopper. This doesn't
  cover waiting for a crane that's stalled, overdue or safe, or for an overdue truck.
- If a load was grabbed for a hopper that has room for it, and its crane has a clear way there, any
  order that the crane gets is to feed that hopper or a low one. The exception is a hopper that the
  other crane is already on its way to feed.

**Requests to mix.** The rules on feeding hold for these grabs too.
- A request waits until a grab for mixing is ordered from its pile, or the books have that pile
  empty, and no longer. The pile is then owed no grab until it's asked for again.
- If the hoppers allow mixing, and an idle, empty, unlocked crane has a clear way to a pile that's
  asked for, the next thing ordered is a `drop`, a `feed`, a `tip` or the oldest such request's
  grab. No turn ends while there's such a request.
- That grab goes to the nearer such crane, or west on a tie, with the weight and stretch above.

**Kilograms**
- Kilograms received equal kilograms fed, held in grabs and left in the pit. Received less corrected
  is the opening stock and what the trucks that tipped weighed on arrival, and a crane holds what
  its grab weighed.
- Corrected is the sum of the surveys' gains and losses, and of what grabs weighed beyond the whole
  pit. Nothing else is written off. A grab of up to `grab_kg` is never refused for its weight.
- A tipped or dropped load is added to its own pile alone, and a survey sets the weight of its own
  alone. A grab comes from its own pile, and only what that lacks from others.
- A report has those totals and each hopper's kilograms, and its piles add up to what's in the pit.

**Trucks**
- Trucks get doors in the order that they arrived, and only where the load fits beneath, by the books.
- A turn doesn't leave the first truck waiting if there's a free door where it fits. A door is free
  if it's unlocked, has no truck, and isn't above a crane or its stretch. If an unlocked hopper is
  low, the truck may wait, but only while some order or tipping is under way and not yet overdue.

**Lines in and out**
- An event is refused just when it doesn't fit the plant file or what has been said before, or asks
  to mix a pile that the books have empty. It then changes nothing.
- The live worker either books a line that isn't blank, or refuses it by its number. Whatever the
  controller then decides becomes messages, in order, each of the right kind and with every field.
- Once a crane has reported a stall outside its stretch, nothing more is ordered.

### Where the proofs stop
- They're about what's said. They rely on cranes and trucks doing as they're told, on true weights,
  readings and names, and on the start that's described above.
- That the controller gets its turns is only tested. The live worker gives it one after each line,
  and each second while none comes. Without them, no order, alarm or `safe` would be sent.
- The promises to feed, to give doors and to serve requests go by the controller's own record of
  what's overdue, which piles are resting and what each load was grabbed for. What goes in that
  record is only tested.
- The proofs begin at a line that has been read and end at a message, before it's written as JSON.
  The `simulate` command shares the controller's proofs, but its own loop and its plant have none.
- They cover calls that return. Overflow, indexes and a few other conditions, such as that only a
  hopper is fed, are checked at run time, and a failure stops the program.

## What's only tested
- That all of the work gets done in the end: every truck tips, mixing ends, and light grabs, heavy
  grabs and stalls are worked around. Generated plants of up to 5 columns, with any size of grab,
  piles of up to 3 grabs, varied hoppers, stock and timeouts, are run until all of their waste is
  burned, and judged by the simulated plant's own positions and weights. They're also run with
  piles on the books that aren't really there, and with surveys after loads that weigh from nothing
  to twice what the books were told.
- That a grab whose load was put back isn't repeated, and that the cranes come to rest if all grabs
  are heavy, or up to half light, by the same share. Random runs of a plant of 6 columns are judged
  by the test's own record of each load, which also checks where off-target loads go.
- That the pile to be mixed is the furthest off target of those that can be. It's compared with a
  search of every pair of piles, in generated pits of 16 columns.
- That a crane moves from beneath a door that a truck needs. Every layout of doors, stuck trucks and
  cranes in 5 columns is tried, with locked cranes too.
- That a lock stops no other work, beyond those two duties. Generated plants burn all of their waste
  through outages, and with all but one hopper, door and crane locked for good. One with a locked
  hopper and door gives the same orders as one that lacks them.
- That a locked crane puts down its load and parks, and that a `safe` comes between the alarms and
  the orders.
- That a locked hopper adds no low or empty time, and the checking of `locked` and of outages.
- That a request which no crane can get to holds up no other work, in every layout of 5 columns, and
  that held loads and doors come before a request.
- That the worker adds no grab of its own for a request. In generated plants where all is on target,
  each request gets just one, through light grabs and stalls, unless its pile is emptied or both
  cranes are stuck with loads. Others burn all of their waste, whatever is asked for.
- That no pile ends up over `pile_kg`, and that only a heavy grab puts a hopper over `max_kg`.
- The rest of the order of the work, and the worker's own choice of door, pile and crane.
- When a crane or a truck becomes overdue, and which piles rest for how long.
- That each pile of the opening stock, and of a report, is in its own cell. The totals are proved.
- Which layers a survey changes, and which reason a refusal gives.
- Heat values, feed quality, waits, and the text and JSON that go in and out.
- The live worker's tasks, which carry lines in and messages out, and its clock and signals.
