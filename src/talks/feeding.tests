// Which hopper a load goes to, and when doors wait for a low one.
import server/scenarios
import /src/bunker { Counts }
import /src/plant { Plant, Stock }
import /src/samples { good, pile, wide_plant, with_locks }
import ./talk { Ending, expect_talk, fed }

// The wide plant with two doors, and only the west crane at work.
fn west_alone(stock: [Stock]) -> Plant {
  with_locks(Plant { ..wide_plant(stock), doors: [4, 6] }, [:crane(:east)])
}

test "a load goes to the hopper that it was grabbed for, past a nearer one" with scenarios {
  plant = wide_plant([pile(10, 2, 4000, 5000)])
  talk = `
    < {"type":"level","hopper":11,"kg":14000}
    < {"type":"level","hopper":2,"kg":6000}
    > {"type":"grab","order":1,"crane":"east","column":10,"row":2,"kg":4000,"purpose":"feed","rail":{"from":2,"to":13}}
    < {"type":"grabbed","order":1,"kg":4000}
    > {"type":"feed","order":2,"crane":"east","column":2,"rail":{"from":2,"to":10}}
    < {"type":"done","order":2}
    > {"type":"park","order":3,"crane":"east","column":13,"rail":{"from":2,"to":13}}
    `
  expect_talk(plant, talk, Ending {
    fed: [fed(2, 4000, 5000, on_target_percent: 0)],
    counts: Counts { feed_grabs: 1 },
    received_kg: 4000,
  })
}

test "a wet load whose hopper is locked goes to storage, not to a well-filled one" with scenarios {
  plant = wide_plant([pile(10, 2, 4000, 5000)])
  talk = `
    < {"type":"level","hopper":11,"kg":14000}
    < {"type":"level","hopper":2,"kg":6000}
    > {"type":"grab","order":1,"crane":"east","column":10,"row":2,"kg":4000,"purpose":"feed","rail":{"from":2,"to":13}}
    < {"type":"lock","hopper":2}
    > {"type":"safe","hopper":2}
    < {"type":"grabbed","order":1,"kg":4000}
    > {"type":"drop","order":2,"crane":"east","column":10,"row":2,"rail":{"from":10,"to":10}}
    < {"type":"done","order":2}
    > {"type":"park","order":3,"crane":"east","column":13,"rail":{"from":10,"to":13}}
    `
  expect_talk(plant, talk, Ending {
    counts: Counts { feed_grabs: 1 },
    received_kg: 4000,
    stock: [pile(10, 2, 4000, 5000)],
    locked: [:hopper(2)],
  })
}

test "a low hopper takes a load that was grabbed for another" with scenarios {
  plant = wide_plant([pile(10, 2, 4000, 5000)])
  talk = `
    < {"type":"level","hopper":11,"kg":14000}
    < {"type":"level","hopper":2,"kg":6000}
    > {"type":"grab","order":1,"crane":"east","column":10,"row":2,"kg":4000,"purpose":"feed","rail":{"from":2,"to":13}}
    < {"type":"level","hopper":11,"kg":5000}
    < {"type":"grabbed","order":1,"kg":4000}
    > {"type":"feed","order":2,"crane":"east","column":11,"rail":{"from":10,"to":11}}
    < {"type":"done","order":2}
    > {"type":"park","order":3,"crane":"east","column":13,"rail":{"from":11,"to":13}}
    `
  expect_talk(plant, talk, Ending {
    fed: [fed(11, 4000, 5000, on_target_percent: 0)],
    counts: Counts { feed_grabs: 1 },
    received_kg: 4000,
  })
}

test "no door opens in the way of a parking crane that an empty hopper needs" with scenarios {
  plant = west_alone([pile(5, 2, 20_000, good)])
  talk = `
    > {"type":"safe","crane":"east"}
    < {"type":"level","hopper":2,"kg":14000}
    > {"type":"grab","order":1,"crane":"west","column":5,"row":2,"kg":4000,"purpose":"feed","rail":{"from":0,"to":5}}
    < {"type":"arrived","truck":"A","kg":9000,"heat":9000}
    > {"type":"tip","truck":"A","door":6}
    < {"type":"arrived","truck":"B","kg":9000,"heat":10000}
    < {"type":"grabbed","order":1,"kg":4000}
    > {"type":"feed","order":2,"crane":"west","column":2,"rail":{"from":2,"to":5}}

    // Truck A keeps west from this hopper. Door 4 is soon free, but B has to wait.
    < {"type":"level","hopper":11,"kg":0}
    < {"type":"done","order":2}
    > {"type":"park","order":3,"crane":"west","column":0,"rail":{"from":0,"to":2}}
    < {"type":"done","order":3}
    < {"type":"tipped","truck":"A"}
    > {"type":"grab","order":4,"crane":"west","column":5,"row":2,"kg":4000,"purpose":"feed","rail":{"from":0,"to":11}}

    // Door 4 is behind the crane now.
    < {"type":"grabbed","order":4,"kg":4000}
    > {"type":"feed","order":5,"crane":"west","column":11,"rail":{"from":5,"to":11}}
    > {"type":"tip","truck":"B","door":4}
    `
  expect_talk(plant, talk, Ending {
    fed: [fed(2, 4000, good, on_target_percent: 100)],
    tipping_trucks: 1,
    counts: Counts { tipped_trucks: 1, feed_grabs: 2 },
    received_kg: 29_000,
    in_grabs_kg: 4000,
    stock: [pile(5, 2, 12_000, good), pile(6, 1, 9000, 9000)],
    locked: [:crane(:east)],
  })
}

test "doors wait for a parking crane that a low hopper needs, even once its way is clear"
    with scenarios {
  plant = west_alone([pile(5, 2, 20_000, good)])
  talk = `
    > {"type":"safe","crane":"east"}
    < {"type":"level","hopper":2,"kg":14000}
    > {"type":"grab","order":1,"crane":"west","column":5,"row":2,"kg":4000,"purpose":"feed","rail":{"from":0,"to":5}}
    < {"type":"arrived","truck":"A","kg":9000,"heat":9000}
    > {"type":"tip","truck":"A","door":6}
    < {"type":"arrived","truck":"B","kg":9000,"heat":10000}
    < {"type":"grabbed","order":1,"kg":4000}
    > {"type":"feed","order":2,"crane":"west","column":2,"rail":{"from":2,"to":5}}
    < {"type":"level","hopper":11,"kg":0}
    < {"type":"done","order":2}
    > {"type":"park","order":3,"crane":"west","column":0,"rail":{"from":0,"to":2}}

    // West's way to hopper 11 is clear from here on, and B still gets no door.
    < {"type":"tipped","truck":"A"}
    < {"type":"done","order":3}
    > {"type":"grab","order":4,"crane":"west","column":5,"row":2,"kg":4000,"purpose":"feed","rail":{"from":0,"to":11}}
    `
  expect_talk(plant, talk, Ending {
    fed: [fed(2, 4000, good, on_target_percent: 100)],
    waiting_trucks: 1,
    counts: Counts { tipped_trucks: 1, feed_grabs: 1 },
    received_kg: 29_000,
    stock: [pile(5, 2, 16_000, good), pile(6, 1, 9000, 9000)],
    locked: [:crane(:east)],
  })
}

test "doors don't wait for a crane that's putting a load in storage" with scenarios {
  plant = west_alone([pile(1, 1, 4000, good)])
  talk = `
    > {"type":"safe","crane":"east"}
    < {"type":"level","hopper":2,"kg":18000}
    > {"type":"grab","order":1,"crane":"west","column":1,"row":1,"kg":4000,"purpose":"clear","rail":{"from":0,"to":1}}
    < {"type":"grabbed","order":1,"kg":4000}
    > {"type":"drop","order":2,"crane":"west","column":1,"row":2,"rail":{"from":1,"to":1}}

    // West is still dropping its load, so A gets a door in its way to this hopper.
    < {"type":"level","hopper":11,"kg":5000}
    < {"type":"arrived","truck":"A","kg":9000,"heat":8000}
    > {"type":"tip","truck":"A","door":4}
    < {"type":"done","order":2}
    > {"type":"park","order":3,"crane":"west","column":0,"rail":{"from":0,"to":1}}

    // Now that west is parking, B has to wait.
    < {"type":"arrived","truck":"B","kg":9000,"heat":10000}
    < {"type":"done","order":3}
    < {"type":"tipped","truck":"A"}
    > {"type":"grab","order":4,"crane":"west","column":1,"row":2,"kg":4000,"purpose":"feed","rail":{"from":0,"to":11}}
    `
  expect_talk(plant, talk, Ending {
    waiting_trucks: 1,
    counts: Counts { tipped_trucks: 1, clear_grabs: 1 },
    received_kg: 13_000,
    stock: [pile(1, 2, 4000, good), pile(4, 1, 9000, 8000)],
    locked: [:crane(:east)],
  })
}
