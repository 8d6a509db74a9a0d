// These tests run the real main on a simulated machine. They cover the command itself: its files
// and options, its simulations, and the live worker's lines, clock, signals and tasks. What the
// worker answers to each event is in talks/.
import server/scenarios { CommandResult, run_command, start_command, wait, write_file }
import ./report
import ./samples { good, one_door_plant, pile, small_plant, two_door_plant }
import ./site { Site }

const header = "truck,arrives,kg,heat\n"
const low_hopper = `{"type":"level","hopper":2,"kg":0}`

// Runs the scene with the small plant in the file `plant`, and two trucks in `trucks`.
pub fn with_tool(scene: fn()) {
  plant = json.encode(small_plant([pile(2, 2, 9000, good), pile(7, 2, 9000, good)]))
  trucks = "{header}B,0:20:00,6000,14000\nA,0:10:00,6000,6000\n"
  scenarios.run(main, autostart: false, files: [("plant", plant), ("trucks", trucks)], scene)
}

fn failure(exit_code: Int, message: Str) -> CommandResult {
  CommandResult { exit_code, stderr: "bunker: {message}\n" }
}

fn messages_in(output: Str) -> List<Message> {
  output.lines().map(line => json.decode<Message>(line))
}

fn types_in(output: Str) -> Text {
  output.lines().map(line => copy json.parse(line).at("type").text()).join(" ")
}

// Bad files and options

test "a bad file is named, with what's wrong" with scenarios {
  with_tool(() => {
    expect run_command("simulate x trucks") == failure(2, `"x": no such file or folder`)
    expect run_command("simulate plant x") == failure(2, `"x": no such file or folder`)

    write_file("trucks", "{header}A,25:00:00,1,1\n")
    expect run_command("simulate plant trucks")
      == failure(2, "trucks: truck A: it doesn't arrive by 24:00:00")

    write_file("trucks", "{header}A,1:00:00,-1,1\n")
    expect run_command("simulate plant trucks").exit_code == 2

    write_file("plant", json.encode(Plant { ..small_plant(), rows: 1 }))
    expect run_command("simulate plant trucks")
      == failure(2, "plant: the pit needs a row for storage behind the trench")
  })
}

test "a file that can't be parsed, or a bad option, stops it before any order" with scenarios {
  (command, file, contents, start) = each(
    ("run plant", "plant", "\{", "bunker: plant: "),
    ("simulate plant trucks", "trucks", "{header}\"A", "bunker: trucks: "),
    ("run plant --report-every 0s", "trucks", "", "bunker: "),
  )
  with_tool(() => {
    write_file(file, contents)
    result = run_command(command, input: low_hopper)
    expect result.exit_code == 2 and result.stdout == "" and result.stderr.starts_with(start)
  })
}

test "a timeout for readings that's out of range is named" with scenarios {
  setting = `"level_timeout_s":`
  source = json.encode(one_door_plant([])).replace("{setting}300", "{setting}{each(0, 86_401)}")
  with_tool(() => {
    write_file("plant", source)
    result = run_command("run plant")
    expect result.exit_code == 2 and result.stdout == ""
    expect result.stderr.contains("level_timeout_s")
  })
}

test "a lock that would be refused makes a bad plant file" with scenarios {
  (entries, reason) = each(
    (`{}`, "name one hopper, door or crane"),
    (`{"hopper":1,"door":2}`, "name one hopper, door or crane"),
    (`{"hopper":2}`, "there's no hopper at that column"),
    (`{"door":1}`, "there's no door at that column"),
    (`{"crane":"west"},{"door":2},{"crane":"west"}`, "that's already locked"),
  )
  with_tool(() => {
    source = json.encode(one_door_plant([])).replace(`"locked":[`, `"locked":[` + entries)
    write_file("plant", source)
    for command in ["run plant", "simulate plant trucks"] {
      expect run_command(command) == failure(2, "plant: an entry in locked is refused: {reason}")
    }
  })
}

// Simulations

test "a simulation prints its report, and a seed repeats it" with scenarios {
  with_tool(() => {
    result = run_command("simulate plant trucks --hours 2")
    expect result.exit_code == 0 and result.stdout.starts_with("After 2:00:00\n")
    expect result.stdout.contains("Received 30,000 kg = 30,000 fed + 0 in grabs + 0 in the pit")
    expect run_command("simulate plant trucks --hours 2") == result
  })
}

test "a simulation can print its orders, and its report as JSON" with scenarios {
  with_tool(() => {
    output = run_command("simulate plant trucks --hours 1 --burn 0 --trace --json").stdout
    expect output.starts_with("""
      0:10:00 < \{"type":"arrived","truck":"A","kg":6000,"heat":6000}
      0:10:00 > \{"type":"tip","truck":"A","door":4}
      """)
    expect output.lines().last() is some(line)
      and json.decode<Message>(line) is :report(summary)
      and summary.balance.received_kg == 30_000
  })
}

test "a simulation raises the alarm too, if its readings are too far apart" with scenarios {
  with_tool(() => {
    write_file("plant", json.encode(Plant { ..one_door_plant([]), level_timeout_s: 5 }))
    expect run_command("simulate plant trucks --hours 1 --trace").stdout.starts_with("""
      0:00:07 > \{"type":"hopper_overdue","hopper":1}
      0:00:17 > \{"type":"hopper_overdue","hopper":1}
      """)
  })
}

test "a simulation's trace has a slow truck's and a slow crane's alarms, and their work goes on"
    with scenarios {
  layout = Plant {
    ..one_door_plant([pile(3, 2, 3000, 12_000)]),
    order_timeout_s: 20,
    tipping_timeout_s: 60,
  }

  with_tool(() => {
    write_file("plant", json.encode(layout))
    write_file("trucks", "{header}A,0:01:00,3000,8000\n")
    result = run_command("simulate plant trucks --hours 1 --burn 0 --light 0 --stall 0 --trace")
    expect result.exit_code == 0
    expect result.stdout == `
      0:01:00 < {"type":"arrived","truck":"A","kg":3000,"heat":8000}
      0:01:00 > {"type":"tip","truck":"A","door":2}
      0:02:01 > {"type":"truck_overdue","truck":"A","door":2}
      0:04:00 < {"type":"tipped","truck":"A"}
      0:04:00 > {"type":"grab","order":1,"crane":"west","column":2,"row":1,"kg":3000,"purpose":"clear","rail":{"from":0,"to":3}}
      0:04:21 > {"type":"crane_overdue","order":1,"crane":"west"}
      0:04:38 < {"type":"grabbed","order":1,"kg":3000}
      0:04:38 > {"type":"drop","order":2,"crane":"west","column":3,"row":2,"rail":{"from":2,"to":3}}
      0:04:57 < {"type":"done","order":2}
      0:04:57 > {"type":"park","order":3,"crane":"west","column":0,"rail":{"from":0,"to":3}}
      0:05:09 < {"type":"done","order":3}
      After 1:00:00

      Hopper 1: fed 0 kg
        below its minimum for 0:00:00, empty for 0:00:00
      Trucks: 1 tipped, 0 tipping, 0 waiting, 0 left without tipping
        mean wait 0:00:00, longest 0:00:00
      Grabs: 0 to feed, 1 to clear, 0 to mix
        0 came back light, 0 stalls
      Received 6,000 kg = 0 fed + 0 in grabs + 6,000 in the pit

      Left in the pit, as tonnes @ MJ/kg
      column          trench           row 2
           3               -      6.0 @ 10.0

      `
  })
}

// Outages in a simulation

// An hour in the plant with two doors, with one truck.
fn simulate_outages(rows: [Str], options: Str = "") -> CommandResult {
  write_file("plant", json.encode(two_door_plant()))
  write_file("trucks", "{header}A,0:50:00,3000,9000\n")
  write_file("outages", "what,from,until\n{rows.join("\n")}\n")
  run_command("simulate plant trucks --outages outages --hours 1 {options}")
}

test "a simulation tries out outages" with scenarios {
  with_tool(() => {
    rows = [
      "hopper 1,0:20:00,0:55:00",
      "door 2,0:45:00,0:58:00",
      "door 3,0:40:00,2:00:00",
      "crane west,0:00:30,2:00:00",
    ]
    result = simulate_outages(rows, "--burn 24000 --trace")
    expect result.exit_code == 0
    expect result.stdout == """
      0:00:30 < \{"type":"lock","crane":"west"}
      0:00:30 > \{"type":"safe","crane":"west"}
      0:20:00 < \{"type":"lock","hopper":1}
      0:20:00 > \{"type":"safe","hopper":1}
      0:40:00 < \{"type":"lock","door":3}
      0:40:00 > \{"type":"safe","door":3}
      0:45:00 < \{"type":"lock","door":2}
      0:45:00 > \{"type":"safe","door":2}
      0:50:00 < \{"type":"arrived","truck":"A","kg":3000,"heat":9000}
      0:55:00 < \{"type":"unlock","hopper":1}
      0:58:00 < \{"type":"unlock","door":2}
      0:58:00 > \{"type":"tip","truck":"A","door":2}
      After 1:00:00

      Hopper 1: fed 0 kg
        below its minimum for 0:09:58, empty for 0:04:59
      Trucks: 0 tipped, 1 tipping, 0 waiting, 0 left without tipping
        mean wait 0:08:00, longest 0:08:00
      Grabs: 0 to feed, 0 to clear, 0 to mix
        0 came back light, 0 stalls
      Received 0 kg = 0 fed + 0 in grabs + 0 in the pit
      Locked: crane west, door 3

      """
  })
}

test "one outage can follow another at once, and both come before that second's truck"
    with scenarios {
  with_tool(() => {
    rows = ["door 2,0:50:00,2:00:00", "door 2,0:00:00,0:50:00"]
    expect simulate_outages(rows, "--trace").stdout.starts_with("""
      0:00:01 < \{"type":"lock","door":2}
      0:00:01 > \{"type":"safe","door":2}
      0:50:00 < \{"type":"unlock","door":2}
      0:50:00 < \{"type":"lock","door":2}
      0:50:00 < \{"type":"arrived","truck":"A","kg":3000,"heat":9000}
      0:50:00 > \{"type":"safe","door":2}
      0:50:00 > \{"type":"tip","truck":"A","door":3}
      """)
  })
}

test "a bad outage fails the run, with the reason" with scenarios {
  with_tool(() => {
    expect simulate_outages(["door 2,0:10:00,0:30:00", "door 2,0:20:00,0:40:00"])
      == failure(2, "the outage of door 2: that's already locked")
    expect simulate_outages(["hopper 2,1:00:00,2:00:00"])
      == failure(2, "the outage of hopper 2: there's no hopper at that column")
    expect simulate_outages(["crane east,2:00:00,2:00:00"])
      == failure(2, "the outage of crane east: it doesn't end after it begins")
    expect simulate_outages(["crane north,0:10:00,0:30:00"])
      == failure(2, "outages: what: must be like hopper 1, door 2 or crane west, on line 2")
    expect run_command("simulate plant trucks --outages x")
      == failure(2, `"x": no such file or folder`)
  })
}

// The live worker's lines

test "the worker answers each event, and ends with a report" with scenarios {
  with_tool(() => {
    input = """
      {low_hopper}

      \{"type":"grabbed","order":1,"kg":2900}
      \{"type":"arrived","truck":"A","kg":8000,"heat":7000}
      \{"type":"tipped","truck":"A"}
      """
    result = run_command("run plant", input: input)
    expect result.exit_code == 0 and types_in(result.stdout) == "grab feed tip grab report"
    expect messages_in(result.stdout).last() is some(:report(summary))
      and summary.balance
        == report.Balance { received_kg: 26_000, fed_kg: 0, in_grabs_kg: 2900, in_pit_kg: 23_100 }
  })
}

test "a bad line is refused, and the work goes on" with scenarios {
  with_tool(() => {
    input = "nonsense\n\{\"type\":\"done\",\"order\":9}\n{low_hopper}\n"
    result = run_command("run plant", input: input)
    expect result.exit_code == 1 and result.stderr == "bunker: refused 2 lines\n"
    expect types_in(result.stdout) == "refused refused grab report"
    expect result.stdout.contains(`{"type":"refused","line":2,"reason":"no crane has that order"}`)
  })
}

test "two trucks' names are never read as one, and an extra field does no harm" with scenarios {
  with_tool(() => {
    arrived = `{"type":"arrived","truck":"A\ufffd","kg":8000,"heat":7000,"lane":2}`
    result = run_command("run plant", input: arrived + "\n" + `{"type":"tipped","truck":"A\ud83d"}`)
    expect types_in(result.stdout) == "tip refused report"
  })
}

// Its clock, and how it stops

test "an overdue truck keeps its door, and its load is booked when it does tip" with scenarios {
  with_tool(() => {
    process = start_command("run plant --report-every 1h")
    process.type_text(`{"type":"arrived","truck":"A","kg":8000,"heat":7000}` + "\n")
    wait(1000s)
    process.type_text(`{"type":"arrived","truck":"B","kg":1,"heat":7000}` + "\n")
    process.type_text(`{"type":"tipped","truck":"A"}` + "\n")
    process.close_input()
    expect process.wait_for_exit(5s) == 0
    expect types_in(process.stdout())
      == "tip hopper_overdue hopper_overdue truck_overdue tip grab report"
    expect process.stdout().contains(`{"type":"tip","truck":"B","door":5}`)
    expect process.stdout().contains(`"received_kg":26000,`)
  })
}

test "alarms and reports come while the plant is silent, and a signal ends with a report"
    with scenarios {
  with_tool(() => {
    process = start_command("run plant --report-every 4m")
    process.type_text("{low_hopper}\n")
    wait(299s)
    expect types_in(process.stdout()) == "grab report"
    wait(10s)
    expect types_in(process.stdout()) == "grab report crane_overdue hopper_overdue hopper_overdue"

    process.signal(each(:term, :int))
    expect process.wait_for_exit(1s) == 0
    expect types_in(process.stdout())
      == "grab report crane_overdue hopper_overdue hopper_overdue report"
  })
}

test "the worker stops when a crane is off course" with scenarios {
  with_tool(() => {
    process = start_command("run plant")
    process.type_text("""
      {low_hopper}
      \{"type":"stalled","order":1,"column":6}
      \{"type":"level","hopper":7,"kg":0}

      """)
    expect process.wait_for_exit(5s) == 4
    expect types_in(process.stdout()) == "grab refused report"
  })
}

test "the worker stops when nobody takes its orders" with scenarios {
  with_tool(() => {
    process = start_command("run plant")
    process.close_output()
    process.type_text("{low_hopper}\n")
    expect process.wait_for_exit(5s) == 3
  })
}

// Its tasks

test "no message is lost, repeated or out of order, however the tasks take turns" with scenarios {
  with_tool(() => {
    input = """
      {low_hopper}
      \{"type":"arrived","truck":"A","kg":8000,"heat":7000}
      \{"type":"done","order":1}
      \{"type":"grabbed","order":1,"kg":2900}
      \{"type":"tipped","truck":"A"}
      """
    simulate(only: [], () => {
      result = run_command("run plant", input: input)
      expect result.exit_code == 1
      expect types_in(result.stdout) == "grab tip refused feed grab report"
      expect result.stdout.contains(`"received_kg":26000,"fed_kg":0,"in_grabs_kg":2900,`)
    })
  })
}

// The site hears of each order up to a few seconds late, as it would over a real link.
test "the live worker runs a busy plant safely, however its tasks take turns" with scenarios {
  set_time_limit(120s)
  with_tool(() => {
    layout = small_plant([pile(2, 2, 9000, good), pile(7, 2, 9000, good)])
    schedule = "{header}A,0:00:05,4000,6000\nB,0:00:05,4000,14000\nC,0:00:40,4000,6000\n"
    conditions = Conditions {
      burn_kg_per_hour: 60_000,
      light_percent: 20,
      stall_percent: 0,
      seed: 3,
    }

    var site = Site.new(layout, simulation.parse_schedule(schedule, 60), conditions)
    process = start_command("run plant")
    simulate(only: [], () => {
      var obeyed = 0
      while site.now < 900 {
        for event in site.step() { process.type_text("{json.encode(event)}\n") }
        expect site.cranes[0].column < site.cranes[1].column
        expect site.open_doors.all(open => site.cranes.all(crane => crane.column != open.door))
        if site.now % 5 != 0 { continue }

        wait(5s)
        lines = process.stdout().lines().map(line => copy line)
        for line in lines[obeyed..] { site.obey(json.decode<Message>(line)) }
        obeyed = lines.size
      }
    })

    process.close_input()
    expect process.wait_for_exit(5s) == 0
    some(:report(summary)) =
      messages_in(process.stdout()).last() else panic("it ends with a report")
    expect summary.counts.tipped_trucks == 3 and summary.furnaces.all(furnace => furnace.fed_kg > 0)
    expect summary.balance.in_pit_kg == site.pile_kg.values().sum()
    expect summary.balance.in_grabs_kg == site.cranes.sum(crane => crane.held_kg)
  })
}
