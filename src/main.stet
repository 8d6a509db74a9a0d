// bunker run PLANT [options]
// bunker simulate PLANT TRUCKS [options]
import cli
import csv
import io
import json
import sockets
import system
import ./events { Refusal }
import ./messages { Message }
import ./outages { BadOutage, Outage }
import ./plant { Plant }
import ./report { Report }
import ./simulation { BadTruck, Simulation }
import ./site { Conditions, Percent }
import ./worker

// Directs two cranes in a waste bunker.
type Command =
  | run(plant: cli.File, Run)                              // read events and write orders, live
  | simulate(plant: cli.File, trucks: cli.File, Simulate)  // try a schedule in a simulated plant

data Run {
  report_every: Interval = 15m,  // how often to send a report
}

data Simulate {
  hours: Hours = 24,    // how long to run
  burn: Burn = 15_000,  // what each furnace burns, in kg an hour
  light: Percent = 10,  // the percentage of grabs that come back light
  stall: Percent = 1,   // the percentage of orders in which a crane stalls
  seed: Int = 1,        // chooses which ones
  outages: cli.File?,   // a CSV of what's locked and when
  trace: Bool,          // print the events and orders too
  json: Bool,           // print the report as JSON
}

Command is cli.Cli
Run is cli.Cli
Simulate is cli.Cli

type Interval = Duration where it >= 1s
type Hours = Int where 1 <= it <= 8784  // Up to a leap year.
type Burn = Int where 0 <= it <= 1_000_000

// Why a run failed, as an exit code and a message.
data Failure { code: u8, message: Text }

fn bad_input(message: Str) -> Failure { Failure { code: 2, message } }

fn lost_output(e: io.Error) -> Failure { Failure { code: 3, message: "output was lost: {e}" } }

fn read_plant(file: cli.File) -> Plant {
  Plant.parse(io.read(file.path())) catch e {
    fail bad_input(match e {
      io.Error(error) => "{error}"
      json.Error(error) => "{file}: {error}"
      plant.Flaw(flaw) => "{file}: {flaw.message}"
      Refusal(refusal) => "{file}: an entry in locked is refused: {refusal.message}"
    })
  }
}

fn bad_outage(bad: BadOutage) -> Failure { bad_input("the outage of {bad.what}: {bad.reason}") }

fn read_outages(file: cli.File) -> List<Outage> {
  outages.parse(io.read_text(file.path())) catch e {
    fail match e {
      io.Error(error) => bad_input("{error}")
      csv.ParseError(error) => bad_input("{file}: {error}")
      csv.RecordError(error) => bad_input("{file}: {error}")
      BadOutage(bad) => bad_outage(bad)
    }
  }
}

// Ctrl-C and SIGTERM are ordinary ways to stop the worker, as the end of its input is.
fn run_live(layout: Plant, options: Run) {
  (refused_lines, _) = sockets.until_signal([:int, :term], 5s, () => {
    worker.run(layout, options.report_every)
  }) catch failure {
    fail match failure {
      :input_failed(e) => bad_input("{e}")
      :output_failed(e) => lost_output(e)
      :crane_off_course(line) => Failure {
        code: 4,
        message: "line {line}: stopping, since a crane has left its stretch",
      }
    }
  }

  if refused_lines > 0 {
    fail Failure { code: 1, message: "refused {refused_lines.with_noun("line", "lines")}" }
  }
}

fn run_simulation(layout: Plant, trucks: cli.File, options: Simulate) {
  end_s = 3600 * options.hours
  schedule = io.read_text(trucks.path()) catch e { fail bad_input("{e}") }
  planned = if options.outages is some(file) { read_outages(file) } else { List() }
  conditions = Conditions {
    burn_kg_per_hour: options.burn,
    light_percent: options.light,
    stall_percent: options.stall,
    seed: options.seed,
  }

  io.with_stdout(print => {
    deliveries = simulation.parse_schedule(schedule, end_s)
    var run = Simulation.new(layout, deliveries, conditions, planned)
    while run.site.now < end_s {
      exchange = run.step()
      if options.trace { print(exchange.trace()) }
    }

    summary = Report.of(run.controller.bunker)
    print(if options.json { "{json.encode(Message.report(summary))}\n" } else { summary.text() })
  }) catch e {
    fail match e {
      csv.ParseError(error) => bad_input("{trucks}: {error}")
      csv.RecordError(error) => bad_input("{trucks}: {error}")
      BadTruck(bad) => bad_input("{trucks}: truck {bad.truck}: {bad.reason}")
      BadOutage(bad) => bad_outage(bad)
      io.Error(error) => lost_output(error)
    }
  }
}

fn perform(command: Command) {
  match command {
    :run(plant, options) => run_live(read_plant(plant), options)
    :simulate(plant, trucks, options) => run_simulation(read_plant(plant), trucks, options)
  }
}

fn main() -> u8 {
  command = cli.read<Command>("bunker") catch e { return cli.report(e) }
  perform(command) catch failure {
    return io.report(failure.code, "bunker: {system.unquoted_line(failure.message)}")
  }

  0
}
