import ./events { arrived, level, lock, survey }
import ./locks { Part }
import ./messages { Message }
import ./plant { Cell, Plant }
import ./samples { dry, good, pile, small_plant, wet }

// Ten minutes into a day on which one grab has been fed, one is held and a truck waits.
fn morning() -> Bunker {
  var bunker = Bunker.new(small_plant([pile(1, 3, 9000, good), pile(4, 1, 1500, wet)]))
  cell = Cell { column: 1, row: 3 }
  bunker.apply(level(7, 0))
  bunker.apply(arrived("A", 5000))
  bunker.pit.grab(:west, cell, 3000)
  bunker.hoppers[0].fill(bunker.pit.feed(:west), true)
  bunker.pit.grab(:east, cell, 2000)
  bunker.pit.receive(cell, waste.Load { kg: 4000, heat: dry })
  bunker.advance(600)
  bunker
}

test "the report for people" {
  expect Report.of(morning()).text() == """
    After 0:10:00

    Hopper 2: fed 3,000 kg
      10,000 ± 0 kJ/kg, 100% on target
      below its minimum for 0:00:00, empty for 0:00:00
    Hopper 7: fed 0 kg
      below its minimum for 0:10:00, empty for 0:10:00
    Trucks: 0 tipped, 0 tipping, 1 waiting, 0 left without tipping
      mean wait 0:10:00, longest 0:10:00
    Grabs: 0 to feed, 0 to clear, 0 to mix
      0 came back light, 0 stalls
    Received 14,500 kg = 3,000 fed + 2,000 in grabs + 9,500 in the pit

    Left in the pit, as tonnes @ MJ/kg
    column          trench           row 2           row 3
         1               -               -      8.0 @ 12.0
         4      1.5 @  6.0               -               -

    """
}

// A real report is one line, with no spaces.
fn unspaced(text: Str) -> Text { text.lines().map(line => line.trim()).join("") }

test "the report for programs" {
  var bunker = morning()
  bunker.apply(survey(4, 1, 1000))
  for part in [Part.door(4), :hopper(7), :crane(:west)] { bunker.apply(lock(part)) }
  expect json.encode(Message.report(Report.of(bunker))) == unspaced(`
    {"type":"report","time_s":600,
    "furnaces":[
      {"hopper":2,"fed_kg":3000,"mean_heat":10000,"heat_deviation":0,"on_target_percent":100,
        "low_s":0,"empty_s":0},
      {"hopper":7,"fed_kg":0,"low_s":600,"empty_s":600}],
    "waiting_trucks":1,"tipping_trucks":0,"waits":{"mean_s":600,"longest_s":600},
    "counts":{"tipped_trucks":0,"departed_trucks":0,"clear_grabs":0,"mix_grabs":0,"feed_grabs":0,
      "light_grabs":0,"stalls":0},
    "balance":{"received_kg":14000,"fed_kg":3000,"in_grabs_kg":2000,"in_pit_kg":9000,
      "corrected_kg":-500},
    "stock":[
      {"column":1,"row":3,"layers":[{"kg":4000,"heat":10000},{"kg":4000,"heat":14000}]},
      {"column":4,"row":1,"layers":[{"kg":1000,"heat":6000}]}],
    "locked":[{"door":4},{"hopper":7},{"crane":"west"}]}
    `)
}

test "the report for programs leaves out waits, corrections and locks if there are none" {
  expect json.encode(Message.report(Report.of(Bunker.new(small_plant())))) == unspaced(`
    {"type":"report","time_s":0,
    "furnaces":[
      {"hopper":2,"fed_kg":0,"low_s":0,"empty_s":0},
      {"hopper":7,"fed_kg":0,"low_s":0,"empty_s":0}],
    "waiting_trucks":0,"tipping_trucks":0,
    "counts":{"tipped_trucks":0,"departed_trucks":0,"clear_grabs":0,"mix_grabs":0,"feed_grabs":0,
      "light_grabs":0,"stalls":0},
    "balance":{"received_kg":0,"fed_kg":0,"in_grabs_kg":0,"in_pit_kg":0},
    "stock":[]}
    `)
}

test "the next run can start from the report's stock" {
  report = Report.of(morning())
  plant = Plant.parse(json.encode(small_plant(report.stock)))
  expect Bunker.new(plant).pit.piles == morning().pit.piles
}

test "a report lists what's locked, in the order of locking" {
  var bunker = morning()
  expect not json.encode(Report.of(bunker)).contains("locked")
  for part in [Part.door(4), :hopper(7), :crane(:west), :door(5)] { bunker.apply(lock(part)) }

  bunker.apply(:unlock(PartName { door: 4 }))

  report = Report.of(bunker)
  expect json.encode(report).ends_with(`}]}],"locked":[{"hopper":7},{"crane":"west"},{"door":5}]}`)
  expect report.text().contains(" in the pit\nLocked: hopper 7, crane west, door 5\n\nLeft in")
}

test "the next run can start from the report's locks" {
  var bunker = morning()
  for part in [Part.door(5), :crane(:east), :hopper(2)] { bunker.apply(lock(part)) }
  locked = Report.of(bunker).locked else panic("something is locked")
  expect Bunker.new(Plant.parse(json.encode(Plant { ..small_plant(), locked }))).locks
    == bunker.locks
}
