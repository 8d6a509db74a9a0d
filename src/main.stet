// bunker simulate PLANT TRUCKS [options]
import cli
import csv
import io
import json
import system
import ./messages { Message }
import ./plant { Plant }
import ./report { Report }
import ./simulation { BadTruck, Simulation }
import ./site { Conditions, Percent }

// Directs two cranes in a waste bunker.
type Command =
  | simulate(plant: cli.File, trucks: cli.File, Simulate)  // try a schedule in a simulated plant

data Simulate {
  hours: Hours = 24,    // how long to run
  burn: Burn = 15_000,  // what each furnace burns, in kg an hour
  light: Percent = 10,  // the percentage of grabs that come back light
  stall: Percent = 1,   // the percentage of orders in which a crane stalls
  seed: Int = 1,        // chooses which ones
  trace: Bool,          // print the events and orders too
  json: Bool,           // print the report as JSON
}

Command is cli.Cli
Simulate is cli.Cli

type Hours = Int where 1 <= it <= 8784  // Up to a leap year.
type Burn = Int where 0 <= it <= 1_000_000

// Why a run failed, as an exit code and a message.
data Failure { code: u8, message: Text }

fn bad_input(message: Str) -> Failure { Failure { code: 2, message } }

fn lost_output(e: io.Error) -> Failure { Failure { code: 3, message: "output was lost: {e}" } }

fn read_plant(file: cli.File) -> Plant {
  Plant.parse(io.read(file.path())) catch e {
    fail bad_input(match e {
      io.Error(error) => "{error}"
      json.Error(error) => "{file}: {error}"
      plant.Flaw(flaw) => "{file}: {flaw.message}"
    })
  }
}

fn simulate_day(layout: Plant, trucks: cli.File, options: Simulate) {
  end_s = 3600 * options.hours
  schedule = io.read_text(trucks.path()) catch e { fail bad_input("{e}") }
  conditions = Conditions {
    burn_kg_per_hour: options.burn,
    light_percent: options.light,
    stall_percent: options.stall,
    seed: options.seed,
  }

  io.with_stdout(print => {
    var run = Simulation.new(layout, simulation.parse_schedule(schedule, end_s), conditions)
    while run.site.now < end_s {
      exchange = run.step()
      if options.trace { print(exchange.trace()) }
    }

    summary = Report.of(run.controller.bunker)
    print(if options.json { "{json.encode(Message.report(summary))}\n" } else { summary.text() })
  }) catch e {
    fail match e {
      csv.ParseError(error) => bad_input("{trucks}: {error}")
      csv.RecordError(error) => bad_input("{trucks}: {error}")
      BadTruck(bad) => bad_input("{trucks}: truck {bad.truck}: {bad.reason}")
      io.Error(error) => lost_output(error)
    }
  }
}

fn perform(command: Command) {
  match command {
    :simulate(plant, trucks, options) => simulate_day(read_plant(plant), trucks, options)
  }
}

fn main() -> u8 {
  command = cli.read<Command>("bunker") catch e { return cli.report(e) }
  perform(command) catch failure {
    return io.report(failure.code, "bunker: {system.unquoted_line(failure.message)}")
  }

  0
}
