// The operator's requests to have a pile mixed.
import server/scenarios
import /src/bunker { Counts }
import /src/plant { Plant }
import /src/samples { good, layered, one_door_plant, pile, with_locks }
import ./talk { Ending, expect_talk }

test "a pile that's on target is mixed on request, and its load goes back on it" with scenarios {
  plant = one_door_plant([pile(3, 2, 8000, good)])
  talk = `
    < {"type":"level","hopper":1,"kg":12000}
    < {"type":"mix","column":3,"row":2}
    > {"type":"grab","order":1,"crane":"east","column":3,"row":2,"kg":4000,"purpose":"mix","rail":{"from":3,"to":5}}
    < {"type":"grabbed","order":1,"kg":4000}
    > {"type":"drop","order":2,"crane":"east","column":3,"row":2,"rail":{"from":3,"to":3}}
    < {"type":"done","order":2}
    > {"type":"park","order":3,"crane":"east","column":5,"rail":{"from":3,"to":5}}
    < {"type":"done","order":3}
    `
  expect_talk(plant, talk, Ending {
    counts: Counts { mix_grabs: 1 },
    received_kg: 8000,
    stock: [pile(3, 2, 8000, good)],
  })
}

test "west takes a request on a tie, and a second one ends when the pile is empty" with scenarios {
  stock = [layered(3, 2, [(1000, 7000), (1500, 12_000)])]
  plant = Plant { ..one_door_plant(stock), columns: 5 }
  talk = `
    < {"type":"level","hopper":1,"kg":12000}
    < {"type":"mix","column":3,"row":2}
    > {"type":"grab","order":1,"crane":"west","column":3,"row":2,"kg":2500,"purpose":"mix","rail":{"from":0,"to":3}}
    < {"type":"mix","column":3,"row":2}
    < {"type":"grabbed","order":1,"kg":2500}
    > {"type":"drop","order":2,"crane":"west","column":3,"row":2,"rail":{"from":3,"to":3}}
    < {"type":"done","order":2}
    > {"type":"park","order":3,"crane":"west","column":0,"rail":{"from":0,"to":3}}
    < {"type":"done","order":3}
    `
  expect_talk(plant, talk, Ending {
    counts: Counts { mix_grabs: 1 },
    received_kg: 2500,
    stock: [pile(3, 2, 2500, good)],
  })
}

test "a resting pile is mixed on request, and a light grab or a stall ends the request"
    with scenarios {
  plant = one_door_plant([pile(3, 2, 8000, good)])
  talk = `
    < {"type":"level","hopper":1,"kg":12000}
    < {"type":"mix","column":3,"row":2}
    > {"type":"grab","order":1,"crane":"east","column":3,"row":2,"kg":4000,"purpose":"mix","rail":{"from":3,"to":5}}

    // This grab is light, so the pile rests.
    < {"type":"grabbed","order":1,"kg":0}
    > {"type":"park","order":2,"crane":"east","column":5,"rail":{"from":3,"to":5}}
    < {"type":"mix","column":3,"row":2}
    < {"type":"done","order":2}
    > {"type":"grab","order":3,"crane":"east","column":3,"row":2,"kg":4000,"purpose":"mix","rail":{"from":3,"to":5}}
    < {"type":"stalled","order":3,"column":5}
    < {"type":"recovered","crane":"east"}
    `
  expect_talk(plant, talk, Ending {
    counts: Counts { mix_grabs: 1, light_grabs: 1, stalls: 1 },
    received_kg: 8000,
    stock: [pile(3, 2, 8000, good)],
  })
}

test "bad requests are refused, and a good one waits for a crane" with scenarios {
  stock = [pile(3, 2, 8000, good)]
  plant = with_locks(one_door_plant(stock), [:crane(:west), :crane(:east)])
  talk = `
    > {"type":"safe","crane":"west"}
    > {"type":"safe","crane":"east"}
    < {"type":"level","hopper":1,"kg":12000}
    < {"type":"mix","column":5,"row":1}
    > {"type":"refused","line":2,"reason":"there's no such pile"}
    < {"type":"mix","column":3,"row":0}
    > {"type":"refused","line":3,"reason":"there's no such pile"}
    < {"type":"mix","column":3,"row":3}
    > {"type":"refused","line":4,"reason":"there's no such pile"}
    < {"type":"mix","column":2,"row":1}
    > {"type":"refused","line":5,"reason":"that pile isn't in storage"}
    < {"type":"mix","column":4,"row":2}
    > {"type":"refused","line":6,"reason":"that pile is empty"}
    < {"type":"mix","column":3,"row":2}
    < {"type":"mix","column":3,"row":2}
    > {"type":"refused","line":8,"reason":"that's already asked for"}
    < {"type":"unlock","crane":"west"}
    > {"type":"grab","order":1,"crane":"west","column":3,"row":2,"kg":4000,"purpose":"mix","rail":{"from":0,"to":3}}
    `
  expect_talk(plant, talk, Ending {
    received_kg: 8000,
    stock: [pile(3, 2, 8000, good)],
    locked: [:crane(:east)],
  })
}

test "the oldest request that a crane can get to goes first" with scenarios {
  stock = [1, 3, 4].map(column => pile(column, 2, 8000, good))
  plant = with_locks(one_door_plant(stock), [:crane(:west)])
  talk = `
    > {"type":"safe","crane":"west"}
    < {"type":"level","hopper":1,"kg":12000}
    < {"type":"arrived","truck":"A","kg":4000,"heat":10000}
    > {"type":"tip","truck":"A","door":2}

    // Truck A keeps east from column 1, so the second request goes before the first.
    < {"type":"mix","column":1,"row":2}
    < {"type":"mix","column":3,"row":2}
    > {"type":"grab","order":1,"crane":"east","column":3,"row":2,"kg":4000,"purpose":"mix","rail":{"from":3,"to":5}}
    < {"type":"mix","column":4,"row":2}
    < {"type":"tipped","truck":"A"}
    < {"type":"grabbed","order":1,"kg":4000}
    > {"type":"drop","order":2,"crane":"east","column":3,"row":2,"rail":{"from":3,"to":3}}
    < {"type":"done","order":2}
    > {"type":"grab","order":3,"crane":"east","column":1,"row":2,"kg":4000,"purpose":"mix","rail":{"from":1,"to":3}}
    < {"type":"grabbed","order":3,"kg":4000}
    > {"type":"drop","order":4,"crane":"east","column":1,"row":2,"rail":{"from":1,"to":1}}
    < {"type":"done","order":4}
    > {"type":"grab","order":5,"crane":"east","column":4,"row":2,"kg":4000,"purpose":"mix","rail":{"from":1,"to":4}}
    < {"type":"grabbed","order":5,"kg":4000}
    > {"type":"drop","order":6,"crane":"east","column":4,"row":2,"rail":{"from":4,"to":4}}
    < {"type":"done","order":6}
    > {"type":"grab","order":7,"crane":"east","column":2,"row":1,"kg":4000,"purpose":"clear","rail":{"from":2,"to":4}}
    `
  expect_talk(plant, talk, Ending {
    counts: Counts { tipped_trucks: 1, mix_grabs: 3 },
    received_kg: 28_000,
    stock: [
      pile(1, 2, 8000, good),
      pile(2, 1, 4000, good),
      pile(3, 2, 8000, good),
      pile(4, 2, 8000, good),
    ],
    locked: [:crane(:west)],
  })
}

test "a request comes before topping up and clearing" with scenarios {
  stock = [pile(2, 1, 4000, 10_500), pile(4, 2, 8000, good)]
  plant = with_locks(one_door_plant(stock), [:crane(:west), :crane(:east)])
  talk = `
    > {"type":"safe","crane":"west"}
    > {"type":"safe","crane":"east"}
    < {"type":"level","hopper":1,"kg":7000}
    < {"type":"mix","column":4,"row":2}
    < {"type":"unlock","crane":"east"}
    > {"type":"grab","order":1,"crane":"east","column":4,"row":2,"kg":4000,"purpose":"mix","rail":{"from":4,"to":5}}
    < {"type":"grabbed","order":1,"kg":4000}
    > {"type":"drop","order":2,"crane":"east","column":4,"row":2,"rail":{"from":4,"to":4}}
    < {"type":"done","order":2}
    > {"type":"grab","order":3,"crane":"east","column":4,"row":2,"kg":4000,"purpose":"feed","rail":{"from":1,"to":4}}
    `
  expect_talk(plant, talk, Ending {
    counts: Counts { mix_grabs: 1 },
    received_kg: 12_000,
    stock: [pile(2, 1, 4000, 10_500), pile(4, 2, 8000, good)],
    locked: [:crane(:west)],
  })
}

test "a request comes before making room for a truck" with scenarios {
  stock = [pile(2, 1, 18_000, good), pile(4, 2, 8000, good)]
  plant = with_locks(one_door_plant(stock), [:crane(:west), :crane(:east)])
  talk = `
    > {"type":"safe","crane":"west"}
    > {"type":"safe","crane":"east"}
    < {"type":"level","hopper":1,"kg":12000}
    < {"type":"arrived","truck":"A","kg":5000,"heat":10000}
    < {"type":"mix","column":4,"row":2}
    < {"type":"unlock","crane":"east"}
    > {"type":"grab","order":1,"crane":"east","column":4,"row":2,"kg":4000,"purpose":"mix","rail":{"from":4,"to":5}}
    < {"type":"grabbed","order":1,"kg":4000}
    > {"type":"drop","order":2,"crane":"east","column":4,"row":2,"rail":{"from":4,"to":4}}
    < {"type":"done","order":2}
    > {"type":"grab","order":3,"crane":"east","column":2,"row":1,"kg":4000,"purpose":"clear","rail":{"from":2,"to":4}}
    `
  expect_talk(plant, talk, Ending {
    waiting_trucks: 1,
    counts: Counts { mix_grabs: 1 },
    received_kg: 26_000,
    stock: [pile(2, 1, 18_000, good), pile(4, 2, 8000, good)],
    locked: [:crane(:west)],
  })
}

test "a door is given out before a request is served" with scenarios {
  stock = [pile(1, 2, 8000, good)]
  plant = with_locks(one_door_plant(stock), [:crane(:west)])
  talk = `
    > {"type":"safe","crane":"west"}
    < {"type":"level","hopper":1,"kg":12000}
    < {"type":"arrived","truck":"A","kg":4000,"heat":10000}
    > {"type":"tip","truck":"A","door":2}
    < {"type":"arrived","truck":"B","kg":4000,"heat":10000}
    < {"type":"mix","column":1,"row":2}
    < {"type":"left","truck":"A","door":2}
    > {"type":"tip","truck":"B","door":2}
    < {"type":"left","truck":"B","door":2}
    > {"type":"grab","order":1,"crane":"east","column":1,"row":2,"kg":4000,"purpose":"mix","rail":{"from":1,"to":5}}
    `
  expect_talk(plant, talk, Ending {
    counts: Counts { departed_trucks: 2 },
    received_kg: 8000,
    stock: [pile(1, 2, 8000, good)],
    locked: [:crane(:west)],
  })
}
