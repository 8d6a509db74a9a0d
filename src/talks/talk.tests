// A talk is a whole run of the live worker, written as `--trace` would show it. A line that begins
// with < is sent by the plant, and one with > by the worker. Blank lines and comments are skipped.
// The other files in this folder have the talks, by subject.
import json
import server/scenarios { run_command, write_file }
import /src/bunker { Counts }
import /src/locks { Part }
import /src/main { with_tool }
import /src/messages { Message }
import /src/plant { Plant, Stock }
import /src/report { Balance, FurnaceReport, Report }
import /src/trucks { Waits }

// What the last report says. Whatever a talk leaves out has to be zero, empty or absent.
pub data Ending {
  fed: List<FurnaceReport> = [],
  waiting_trucks: Int = 0,
  tipping_trucks: Int = 0,
  counts: Counts = Counts {},
  received_kg: Int = 0,
  corrected_kg: Int? = none,
  in_grabs_kg: Int = 0,
  stock: List<Stock> = [],
  locked: List<Part> = [],
}

// The report on a hopper that has had waste of just one heat value.
pub fn fed(hopper: Int, kg: Int, heat: Int, on_target_percent: Int) -> FurnaceReport {
  FurnaceReport {
    ..unfed(hopper),
    fed_kg: kg,
    mean_heat: heat,
    heat_deviation: 0,
    on_target_percent,
  }
}

fn unfed(hopper: Int) -> FurnaceReport {
  FurnaceReport {
    hopper,
    fed_kg: 0,
    mean_heat: none,
    heat_deviation: none,
    on_target_percent: none,
    low_s: 0,
    empty_s: 0,
  }
}

// No time passes in a talk, so every wait is 0 s.
fn Ending.report(self, plant: Plant) -> Report {
  trucks = @waiting_trucks + @tipping_trucks + @counts.tipped_trucks + @counts.departed_trucks
  Report {
    time_s: 0,
    furnaces: plant.hoppers.map(plan => {
      @fed.first_where(it => it.hopper == plan.column) else unfed(plan.column)
    }),
    waiting_trucks: @waiting_trucks,
    tipping_trucks: @tipping_trucks,
    waits: if trucks == 0 { none } else { Waits { mean_s: 0, longest_s: 0 } },
    counts: @counts,
    balance: Balance {
      received_kg: @received_kg,
      fed_kg: @fed.sum(furnace => furnace.fed_kg),
      in_grabs_kg: @in_grabs_kg,
      in_pit_kg: @stock.sum(pile => pile.layers.sum(layer => Int(layer.kg))),
      corrected_kg: @corrected_kg,
    },
    stock: @stock,
    locked: if @locked.is_empty() { none } else { @locked.map(part => part.name()) },
  }
}

fn exit_code_after(answers: [Str]) -> Int {
  if answers.any(line => line.contains("the crane is outside the stretch")) { return 4 }
  if answers.any(line => line.contains("refused")) { 1 } else { 0 }
}

// Runs the worker on the events, expects just these answers and one more line, and returns that.
fn last_line_after(events: [Str], answers: [Str]) -> Text {
  result = run_command("run plant", input: events.join("\n"))
  lines = result.stdout.lines()
  expect lines[..lines.size - 1].join("\n") == answers.join("\n")
  expect result.exit_code == exit_code_after(answers)
  lines[lines.size - 1]
}

// The talk is also cut short before each event, to show that no answer comes early or late.
// report.tests checks how a report is spelled in JSON.
pub fn expect_talk(plant: Plant, talk: Str, ending: Ending) {
  with_tool(() => {
    write_file("plant", json.encode(plant))
    var events = List<Str>(), answers = List<Str>()
    for line in talk.lines() {
      if line.strip_prefix("<") is some(event) {
        _ = last_line_after(events, answers)
        events.push(event.trim())
      } else if line.strip_prefix("> ") is some(answer) {
        answers.push(answer)
      } else {
        expect line.is_empty() or line.starts_with("//")
      }
    }

    expect last_line_after(events, answers) == json.encode(Message.report(ending.report(plant)))
  })
}
