# bunker

Directs the two cranes of a waste-to-energy plant. It gives arriving trucks their doors, clears
their loads, mixes wet waste with dry and keeps the furnaces' hoppers fed, and it works around light
grabs and stalled cranes. It reports feed quality, truck waits and what's left in the pit.

`stet build` makes tmp/main. To play a day of trucks in a simulated plant, and then to see every
order on a bad day:

    tmp/main simulate examples/plant.json examples/trucks.csv
    tmp/main simulate examples/plant.json examples/trucks.csv --light 30 --stall 10 --trace

To run it live, connect the plant to its standard input and output:

    echo '{"type":"level","hopper":2,"kg":1000}' | tmp/main run examples/plant.json

`--help` lists each command's options.

## The plant file
See examples/plant.json. Weights are in kg, and heat values in kJ/kg.

    rail     0   1   2   3   4   5   6   7   8   9  10  11  12  13
           bay             door    door door   door            bay
    row 1        .   .   .   .   .   .   .   .   .   .   .   .      the trench
    rows 2-4     .   .   .   .   .   .   .   .   .   .   .   .      storage
                   hopper                             hopper

| Setting | Meaning |
|-|-|
| `columns`, `rows` | The grid, up to 200 by 50. A column is at least as wide as a crane |
| `pile_kg`, `grab_kg` | What a cell and a grab hold, up to 100,000,000 |
| `doors` | The doors' columns. A door or a hopper is known by its column |
| `hoppers` | Each one's `column`, `min_kg` and `max_kg` |
| `target_heat`, `heat_tolerance` | What the furnaces want |
| `order_timeout_s`, `tipping_timeout_s` | When a crane or a truck is overdue: 300 and 900 by default |
| `stock` | The piles at the start, with layers from the floor up. A JSON report has the same field |

## Running live
Start it with both cranes empty and in their bays, and no truck at a door. Each line in or out is a
JSON object with a `type`.

| The plant sends | With | When |
|-|-|-|
| `level` | `hopper`, `kg` | A hopper is measured. Send these regularly |
| `arrived` | `truck`, `kg`, `heat` | A truck wants a door |
| `tipped`, `left` | `truck` | It has gone, with or without tipping |
| `grabbed` | `order`, `kg` | A `grab` is done, and this is its weight |
| `done` | `order` | A `drop`, `feed` or `park` is done |
| `stalled` | `order`, `column` | The crane has given up the order, and holds what it held before |
| `recovered` | `crane` | It can work again |

| The worker sends | With |
|-|-|
| `grab`, `drop`, `feed`, `park` | `order`, `crane` (`west` or `east`), `column`, and `rail`, the stretch that it has to stay in. A `drop` adds `row`, and a `grab` adds `row`, `kg` and `purpose` |
| `tip` | `truck`, `door` |
| `crane_overdue`, `truck_overdue` | `order` and `crane`, or `truck` and `door` |
| `refused` | `line`, `reason`. That line has changed nothing |
| `report` | The figures so far, every 15 minutes and at the end |

It stops at the end of its input, Ctrl-C or SIGTERM. It exits with 1 if it refused a line, 2 for a
bad option or file, 3 if its output was lost, and 4 if a crane reported a stall outside its stretch.

## What's proved
These hold for every plant and every run of events. They're about what the worker orders and books,
so they rely on cranes and trucks doing as they're told.
- The cranes are never given overlapping stretches of rail, and each order's way lies in its stretch.
- No crane's stretch is beneath a door where a truck has been told to tip and hasn't yet gone.
- No grab is ordered for mixing while a hopper is below its minimum, by its last reading and what
  it has been fed since.
- Kilograms received equal kilograms fed, held in grabs and left in the pit, in the books and in a
  report's balance.
- A door only goes to the truck at the head of the queue, and only if its load fits beneath.
- A refused event changes nothing.

## What's only tested
- That the work gets done: a low hopper is fed first, every truck gets a door, mixing ends, and
  light grabs and stalls are worked around. Generated plants and faults are run until all of their
  waste is burned, and judged by the simulated plant's own positions and weights.
- That each event is booked to the right truck, crane and pile, and that trucks queue as they arrive.
- Heat values, feed quality, waits, and the text and JSON that go in and out.
- The live worker's tasks, timeouts and signals.

Overflow and indexes are checked at run time wherever they aren't proved.
