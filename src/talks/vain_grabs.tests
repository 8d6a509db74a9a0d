// Grabs whose loads are put back, and what it takes for them to be tried again.
import server/scenarios
import /src/bunker { Counts }
import /src/samples { good, layered, pile, wide_plant, with_locks }
import ./talk { Ending, expect_talk }

test "a pile whose heavy load went back on it isn't chosen for mixing again" with scenarios {
  plant = wide_plant([pile(2, 2, 20_000, 7000), pile(3, 2, 26_000, 12_000)])
  talk = `
    < {"type":"level","hopper":2,"kg":18000}
    < {"type":"level","hopper":11,"kg":18000}
    > {"type":"grab","order":1,"crane":"west","column":2,"row":2,"kg":4000,"purpose":"mix","rail":{"from":0,"to":3}}

    // A kilogram too much for the dry pile. The dry one is then mixed onto the wet one.
    < {"type":"grabbed","order":1,"kg":4001}
    > {"type":"drop","order":2,"crane":"west","column":2,"row":2,"rail":{"from":2,"to":2}}
    < {"type":"done","order":2}
    > {"type":"grab","order":3,"crane":"west","column":3,"row":2,"kg":4000,"purpose":"mix","rail":{"from":2,"to":3}}
    < {"type":"grabbed","order":3,"kg":4001}
    > {"type":"drop","order":4,"crane":"west","column":2,"row":2,"rail":{"from":2,"to":3}}
    < {"type":"done","order":4}
    > {"type":"grab","order":5,"crane":"west","column":3,"row":2,"kg":4000,"purpose":"mix","rail":{"from":2,"to":3}}
    < {"type":"grabbed","order":5,"kg":4001}
    > {"type":"drop","order":6,"crane":"west","column":2,"row":2,"rail":{"from":2,"to":3}}
    < {"type":"done","order":6}
    > {"type":"park","order":7,"crane":"west","column":0,"rail":{"from":0,"to":2}}
    `
  expect_talk(plant, talk, Ending {
    counts: Counts { mix_grabs: 3 },
    received_kg: 46_000,
    stock: [
      layered(2, 2, [(11_999, 7000), (4001, 7000), (4001, 9500), (8001, 10_750)]),
      pile(3, 2, 17_998, 12_000),
    ],
  })
}

test "a pile whose load was put back is mixed again once its own weight changes" with scenarios {
  plant = wide_plant([pile(2, 2, 28_000, 6000), pile(3, 2, 26_000, 14_000)])
  talk = `
    < {"type":"level","hopper":2,"kg":18000}
    < {"type":"level","hopper":11,"kg":18000}
    > {"type":"grab","order":1,"crane":"west","column":2,"row":2,"kg":4000,"purpose":"mix","rail":{"from":0,"to":3}}
    < {"type":"grabbed","order":1,"kg":4001}
    > {"type":"drop","order":2,"crane":"west","column":2,"row":2,"rail":{"from":2,"to":2}}
    < {"type":"done","order":2}
    > {"type":"park","order":3,"crane":"west","column":0,"rail":{"from":0,"to":2}}
    < {"type":"done","order":3}

    // Neither its own weight again nor room on the dry pile brings it back.
    < {"type":"surveyed","column":2,"row":2,"kg":28000}
    < {"type":"surveyed","column":3,"row":2,"kg":25000}
    < {"type":"arrived","truck":"A","kg":9000,"heat":10000}
    > {"type":"tip","truck":"A","door":4}

    // A kilogram's change does.
    < {"type":"surveyed","column":2,"row":2,"kg":27999}
    > {"type":"grab","order":4,"crane":"west","column":2,"row":2,"kg":4000,"purpose":"mix","rail":{"from":0,"to":3}}
    `
  expect_talk(plant, talk, Ending {
    tipping_trucks: 1,
    counts: Counts { mix_grabs: 1 },
    received_kg: 52_999,
    corrected_kg: -1001,
    stock: [layered(2, 2, [(19_998, 6000), (8001, 6000)]), pile(3, 2, 25_000, 14_000)],
  })
}

test "two piles that are put back in turn stay out until a survey" with scenarios {
  stock = [pile(2, 2, 4000, 5000), pile(3, 2, 4000, 5000), pile(5, 2, 26_000, 11_000)]
  plant = with_locks(wide_plant(stock), [:crane(:east)])
  talk = `
    > {"type":"safe","crane":"east"}
    < {"type":"level","hopper":2,"kg":18000}
    < {"type":"level","hopper":11,"kg":18000}
    > {"type":"grab","order":1,"crane":"west","column":2,"row":2,"kg":4000,"purpose":"mix","rail":{"from":0,"to":5}}

    // Each heavy grab takes from the other small pile, and so changes its weight.
    < {"type":"grabbed","order":1,"kg":4002}
    > {"type":"drop","order":2,"crane":"west","column":2,"row":2,"rail":{"from":2,"to":2}}
    < {"type":"done","order":2}
    > {"type":"grab","order":3,"crane":"west","column":3,"row":2,"kg":3998,"purpose":"mix","rail":{"from":2,"to":5}}
    < {"type":"grabbed","order":3,"kg":4002}
    > {"type":"drop","order":4,"crane":"west","column":3,"row":2,"rail":{"from":3,"to":3}}
    < {"type":"done","order":4}
    > {"type":"grab","order":5,"crane":"west","column":2,"row":2,"kg":3998,"purpose":"mix","rail":{"from":2,"to":5}}
    < {"type":"grabbed","order":5,"kg":4002}
    > {"type":"drop","order":6,"crane":"west","column":2,"row":2,"rail":{"from":2,"to":2}}

    // Column 3 is back at 3,998 kg, where it was grabbed in vain.
    < {"type":"done","order":6}
    > {"type":"park","order":7,"crane":"west","column":0,"rail":{"from":0,"to":2}}
    < {"type":"done","order":7}
    < {"type":"surveyed","column":5,"row":2,"kg":25000}
    > {"type":"grab","order":8,"crane":"west","column":3,"row":2,"kg":3998,"purpose":"mix","rail":{"from":0,"to":5}}
    `
  expect_talk(plant, talk, Ending {
    counts: Counts { mix_grabs: 3 },
    received_kg: 33_000,
    corrected_kg: -1000,
    stock: [pile(2, 2, 4002, 5000), pile(3, 2, 3998, 5000), pile(5, 2, 25_000, 11_000)],
    locked: [:crane(:east)],
  })
}

test "a hopper that had no room for its load isn't topped up until its level changes"
    with scenarios {
  plant = wide_plant([pile(2, 2, 20_000, good)])
  talk = `
    < {"type":"level","hopper":11,"kg":18000}
    < {"type":"level","hopper":2,"kg":14000}
    > {"type":"grab","order":1,"crane":"west","column":2,"row":2,"kg":4000,"purpose":"feed","rail":{"from":0,"to":2}}
    < {"type":"grabbed","order":1,"kg":4001}
    > {"type":"drop","order":2,"crane":"west","column":2,"row":2,"rail":{"from":2,"to":2}}
    < {"type":"done","order":2}
    > {"type":"park","order":3,"crane":"west","column":0,"rail":{"from":0,"to":2}}
    < {"type":"done","order":3}

    // The same reading changes nothing, but a different one does.
    < {"type":"level","hopper":2,"kg":14000}
    < {"type":"arrived","truck":"A","kg":9000,"heat":10000}
    > {"type":"tip","truck":"A","door":4}
    < {"type":"level","hopper":2,"kg":13900}
    > {"type":"grab","order":4,"crane":"west","column":2,"row":2,"kg":4000,"purpose":"feed","rail":{"from":0,"to":2}}
    < {"type":"grabbed","order":4,"kg":4001}
    > {"type":"feed","order":5,"crane":"west","column":2,"rail":{"from":2,"to":2}}
    `
  expect_talk(plant, talk, Ending {
    tipping_trucks: 1,
    counts: Counts { feed_grabs: 2 },
    received_kg: 20_000,
    in_grabs_kg: 4001,
    stock: [layered(2, 2, [(11_999, good), (4000, good)])],
  })
}

test "a hopper that filled up during a stall isn't topped up until it has been unlocked"
    with scenarios {
  plant = wide_plant([pile(2, 2, 20_000, good)])
  talk = `
    < {"type":"level","hopper":11,"kg":18000}
    < {"type":"level","hopper":2,"kg":13000}
    > {"type":"grab","order":1,"crane":"west","column":2,"row":2,"kg":4000,"purpose":"feed","rail":{"from":0,"to":2}}
    < {"type":"grabbed","order":1,"kg":4001}
    > {"type":"feed","order":2,"crane":"west","column":2,"rail":{"from":2,"to":2}}
    < {"type":"stalled","order":2,"column":2}

    // The load fitted when it was weighed, but doesn't at this level.
    < {"type":"level","hopper":2,"kg":14000}
    < {"type":"recovered","crane":"west"}
    > {"type":"drop","order":3,"crane":"west","column":2,"row":2,"rail":{"from":2,"to":2}}
    < {"type":"done","order":3}
    > {"type":"park","order":4,"crane":"west","column":0,"rail":{"from":0,"to":2}}
    < {"type":"done","order":4}

    // The same reading changes nothing, but after an unlock it counts as new.
    < {"type":"level","hopper":2,"kg":14000}
    < {"type":"lock","hopper":2}
    > {"type":"safe","hopper":2}
    < {"type":"unlock","hopper":2}
    < {"type":"level","hopper":2,"kg":14000}
    > {"type":"grab","order":5,"crane":"west","column":2,"row":2,"kg":4000,"purpose":"feed","rail":{"from":0,"to":2}}
    `
  expect_talk(plant, talk, Ending {
    counts: Counts { feed_grabs: 1, stalls: 1 },
    received_kg: 20_000,
    stock: [layered(2, 2, [(11_999, good), (8001, good)])],
  })
}
