// Feed quality, truck waits and the pit's contents, for programs and for people.
import json { Json }
import ./bunker { Bunker, Counts }
import ./hoppers { Hopper }
import ./ledger { Ledger, books, named }
import ./locks { PartName }
import ./plant { Stock }
import ./trucks { Waits }
import ./waste

pub data Report {
  time_s: Int,
  furnaces: List<FurnaceReport>,
  waiting_trucks: Int,
  tipping_trucks: Int,
  waits: Waits?,
  counts: Counts,
  balance: Balance,
  // This has the form of the plant file's stock, so that the next run can start from it.
  stock: List<Stock>,
  // In the order of locking, and none if nothing is locked.
  locked: List<PartName>? = none,
}

pub Report is Json

// The heat figures are none until something has been fed.
pub data FurnaceReport {
  hopper: Int,
  fed_kg: Int,
  mean_heat: Int?,
  heat_deviation: Int?,
  on_target_percent: Int?,
  low_s: Int,
  empty_s: Int,
}

// `corrected_kg` is part of `received_kg`. It's none when it would be 0.
pub data Balance {
  received_kg: Int,
  fed_kg: Int,
  in_grabs_kg: Int,
  in_pit_kg: Int,
  corrected_kg: Int? = none,
}

pub spec fn Balance.agrees_with(self, ledger: Ledger) -> Bool {
  @received_kg == ledger.received_kg
    and @fed_kg == ledger.fed_kg
    and @in_grabs_kg == ledger.west.held_kg + ledger.east.held_kg
    and @in_pit_kg == ledger.in_pit_kg
    and if ledger.corrected_kg == 0 {
      @corrected_kg is none
    } else {
      @corrected_kg == ledger.corrected_kg
    }
}

pub fn Report.of(bunker: Bunker) -> Report {
  claim result.balance.received_kg
    == result.balance.fed_kg + result.balance.in_grabs_kg + result.balance.in_pit_kg
  claim result.balance.agrees_with(books(bunker))
  claim result.balance.in_pit_kg == result.stock.sum(pile => pile.layers.sum(layer => layer.kg))
  claim result.furnaces.map(furnace => (furnace.hopper, furnace.fed_kg))
    == books(bunker).hoppers.map(hopper => (hopper.column, hopper.fed_kg))
  claim if result.locked is some(names) {
    names.size == books(bunker).locks.size
      and every at, name in names { named(name) == books(bunker).locks[at].part }
  } else {
    books(bunker).locks.is_empty()
  }

  pit = bunker.pit
  var stock = List<Stock>()
  for at, cell in pit.cells {
    invariant stock.sum(pile => pile.layers.sum(layer => layer.kg))
      == pit.piles[..at].sum(pile => pile.kg)

    if pit.piles[at].kg > 0 {
      stock.push(Stock { column: cell.column, row: cell.row, layers: pit.piles[at].layers })
    }
  }

  Report {
    time_s: bunker.now,
    furnaces: bunker.hoppers.map(furnace_report),
    waiting_trucks: bunker.gate.queue.size,
    tipping_trucks: bunker.rail.tipping.size,
    waits: bunker.gate.waits(bunker.now),
    counts: bunker.counts,
    balance: Balance {
      received_kg: pit.received_kg,
      fed_kg: pit.fed_kg,
      in_grabs_kg: pit.west_grab.kg + pit.east_grab.kg,
      in_pit_kg: pit.left_kg(),
      corrected_kg: if pit.corrected_kg == 0 { none } else { pit.corrected_kg },
    },
    stock,
    locked: if bunker.locks.is_empty() { none } else { bunker.locks.map(lock => lock.part.name()) },
  }
}

fn furnace_report(hopper: Hopper) -> FurnaceReport {
  FurnaceReport {
    hopper: hopper.plan.column,
    fed_kg: hopper.quality.kg,
    mean_heat: hopper.quality.mean_heat(),
    heat_deviation: hopper.quality.heat_deviation(),
    on_target_percent: hopper.quality.on_target_percent(),
    low_s: hopper.low_s,
    empty_s: hopper.empty_s,
  }
}

// Hours, minutes and seconds, as in 26:05:00.
pub fn clock_text(seconds: Int) -> Text {
  "{seconds / 3600}:{(seconds / 60 % 60).zero_pad(2)}:{(seconds % 60).zero_pad(2)}"
}

pub fn Report.text(self) -> Text {
  Balance { received_kg, fed_kg, in_grabs_kg, in_pit_kg, .. } = @balance
  var lines: List<Text> = ["After {clock_text(@time_s)}", ""]
  for furnace in @furnaces { lines.extend(furnace.lines()) }

  lines.push(
    "Trucks: {@counts.tipped_trucks} tipped, {@tipping_trucks} tipping, "
      + "{@waiting_trucks} waiting, {@counts.departed_trucks} left without tipping"
  )
  if @waits is some(waits) {
    lines.push("  mean wait {clock_text(waits.mean_s)}, longest {clock_text(waits.longest_s)}")
  }

  lines.push(
    "Grabs: {@counts.feed_grabs} to feed, {@counts.clear_grabs} to clear, "
      + "{@counts.mix_grabs} to mix"
  )
  lines.push(
    "  {@counts.light_grabs} came back light, {@counts.stalls.with_noun("stall", "stalls")}"
  )
  lines.push(
    "Received {received_kg.with_commas()} kg = {fed_kg.with_commas()} fed "
      + "+ {in_grabs_kg.with_commas()} in grabs + {in_pit_kg.with_commas()} in the pit"
  )
  if @locked is some(names) {
    lines.push("Locked: " + names.map(name => name.checked_part().text()).join(", "))
  }

  if not @stock.is_empty() { lines.extend(pit_map(@stock)) }
  lines.join("\n") + "\n"
}

fn FurnaceReport.lines(self) -> List<Text> {
  var lines: List<Text> = ["Hopper {@hopper}: fed {@fed_kg.with_commas()} kg"]
  if @mean_heat is some(mean)
      and @heat_deviation is some(deviation)
      and @on_target_percent is some(percent) {
    lines.push("  {mean.with_commas()} ± {deviation.with_commas()} kJ/kg, {percent}% on target")
  }

  lines.push("  below its minimum for {clock_text(@low_s)}, empty for {clock_text(@empty_s)}")
  lines
}

// A table with a line for each column of the pit that has waste in it.
fn pit_map(stock: [Stock]) -> List<Text> {
  rows = stock.map(pile => pile.row).max() else panic("there is stock")
  var heading = "column"
  for row in 1..=rows {
    heading.add((if row == 1 { "trench" } else { "row {row}" }).pad_start(16))
  }

  var lines: List<Text> = ["", "Left in the pit, as tonnes @ MJ/kg", heading]
  for piles in stock.chunks_by(pile => pile.column) {
    var line = "{piles[0].column}".pad_start(6)
    for row in 1..=rows {
      line.add((piles.first_where(pile => pile.row == row).map(pile_text) else "-").pad_start(16))
    }

    lines.push(line)
  }

  lines
}

fn pile_text(pile: Stock) -> Text {
  var whole = waste.nothing
  for layer in pile.layers { whole = waste.blend(whole, layer) }
  "{(F64(whole.kg) / 1000.0).to_fixed(1)} @ {(F64(whole.heat) / 1000.0).to_fixed(1).pad_start(4)}"
}
