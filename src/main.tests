// These tests run the real main on a simulated machine.
import server/scenarios { CommandResult, run_command, write_file }
import ./samples { good, pile, small_plant }

const header = "truck,arrives,kg,heat\n"

fn with_tool(scene: fn()) {
  plant = json.encode(small_plant([pile(2, 2, 9000, good), pile(7, 2, 9000, good)]))
  trucks = "{header}B,0:20:00,6000,14000\nA,0:10:00,6000,6000\n"
  scenarios.run(main, autostart: false, files: [("plant", plant), ("trucks", trucks)], scene)
}

fn failure(exit_code: Int, message: Str) -> CommandResult {
  CommandResult { exit_code, stderr: "bunker: {message}\n" }
}

test "a simulation prints its report, and a seed repeats it" with scenarios {
  with_tool(() => {
    result = run_command("simulate plant trucks --hours 2")
    expect result.exit_code == 0 and result.stdout.starts_with("After 2:00:00\n")
    expect result.stdout.contains("Received 30,000 kg = 30,000 fed + 0 in grabs + 0 in the pit")
    expect run_command("simulate plant trucks --hours 2") == result
  })
}

test "a simulation can print its orders, and its report as JSON" with scenarios {
  with_tool(() => {
    output = run_command("simulate plant trucks --hours 1 --burn 0 --trace --json").stdout
    expect output.starts_with("""
      0:10:00 < \{"type":"arrived","truck":"A","kg":6000,"heat":6000}
      0:10:00 > \{"type":"tip","truck":"A","door":4}
      """)
    expect output.lines().last() is some(line)
      and json.decode<Message>(line) is :report(summary)
      and summary.balance.received_kg == 30_000
  })
}

test "a bad file is named, with what's wrong" with scenarios {
  with_tool(() => {
    expect run_command("simulate x trucks") == failure(2, `"x": no such file or folder`)
    expect run_command("simulate plant x") == failure(2, `"x": no such file or folder`)

    write_file("trucks", "{header}A,25:00:00,1,1\n")
    expect run_command("simulate plant trucks")
      == failure(2, "trucks: truck A: it doesn't arrive by 24:00:00")

    write_file("trucks", "{header}A,1:00:00,-1,1\n")
    expect run_command("simulate plant trucks").exit_code == 2

    write_file("plant", json.encode(Plant { ..small_plant(), rows: 1 }))
    expect run_command("simulate plant trucks")
      == failure(2, "plant: the pit needs a row for storage behind the trench")
  })
}
