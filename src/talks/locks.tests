// Locking out a hopper, a door or a crane, and when each is safe.
import server/scenarios
import /src/bunker { Counts }
import /src/samples { good, one_door_plant, pile, two_door_plant, two_hopper_plant, with_locks }
import ./talk { Ending, expect_talk, fed }

test "a drained hopper that's locked doesn't stop mixing" with scenarios {
  plant = two_hopper_plant([pile(2, 2, 4000, 5000), pile(3, 2, 4000, 15_000)])
  talk = `
    < {"type":"lock","hopper":1}
    > {"type":"safe","hopper":1}
    < {"type":"level","hopper":1,"kg":0}
    < {"type":"level","hopper":4,"kg":12000}
    > {"type":"grab","order":1,"crane":"west","column":2,"row":2,"kg":4000,"purpose":"mix","rail":{"from":0,"to":3}}
    < {"type":"grabbed","order":1,"kg":4000}
    > {"type":"drop","order":2,"crane":"west","column":3,"row":2,"rail":{"from":2,"to":3}}
    < {"type":"done","order":2}
    > {"type":"park","order":3,"crane":"west","column":0,"rail":{"from":0,"to":3}}
    < {"type":"done","order":3}

    // Once it's unlocked, it isn't fed until it has been read again.
    < {"type":"unlock","hopper":1}
    < {"type":"level","hopper":4,"kg":12000}
    < {"type":"lock","door":2}
    > {"type":"safe","door":2}
    < {"type":"level","hopper":1,"kg":0}
    > {"type":"grab","order":4,"crane":"east","column":3,"row":2,"kg":4000,"purpose":"feed","rail":{"from":1,"to":5}}
    `
  expect_talk(plant, talk, Ending {
    counts: Counts { mix_grabs: 1 },
    received_kg: 8000,
    stock: [pile(3, 2, 8000, good)],
    locked: [:door(2)],
  })
}

test "a hopper is safe once no feed to it is open" with scenarios {
  plant = two_hopper_plant([pile(2, 2, 12_000, good)])
  talk = `
    < {"type":"level","hopper":1,"kg":1000}
    > {"type":"grab","order":1,"crane":"west","column":2,"row":2,"kg":4000,"purpose":"feed","rail":{"from":0,"to":2}}
    < {"type":"grabbed","order":1,"kg":4000}
    > {"type":"feed","order":2,"crane":"west","column":1,"rail":{"from":1,"to":2}}

    // Order 2 is a feed, so the safe waits for its answer.
    < {"type":"lock","hopper":1}
    < {"type":"level","hopper":4,"kg":12000}
    < {"type":"done","order":2}
    > {"type":"safe","hopper":1}
    > {"type":"park","order":3,"crane":"west","column":0,"rail":{"from":0,"to":1}}
    < {"type":"done","order":3}
    < {"type":"level","hopper":4,"kg":1000}
    > {"type":"grab","order":4,"crane":"west","column":2,"row":2,"kg":4000,"purpose":"feed","rail":{"from":0,"to":4}}

    // Order 4 is only a grab, so the safe comes at once, and the load goes back to storage.
    < {"type":"lock","hopper":4}
    > {"type":"safe","hopper":4}
    < {"type":"grabbed","order":4,"kg":4000}
    > {"type":"drop","order":5,"crane":"west","column":2,"row":2,"rail":{"from":2,"to":2}}
    < {"type":"done","order":5}
    > {"type":"park","order":6,"crane":"west","column":0,"rail":{"from":0,"to":2}}
    `
  expect_talk(plant, talk, Ending {
    fed: [fed(1, 4000, good, on_target_percent: 100)],
    counts: Counts { feed_grabs: 2 },
    received_kg: 12_000,
    stock: [pile(2, 2, 8000, good)],
    locked: [:hopper(1), :hopper(4)],
  })
}

test "a door is safe once no truck has it" with scenarios {
  plant = two_door_plant()
  talk = `
    < {"type":"arrived","truck":"A","kg":3000,"heat":9000}
    > {"type":"tip","truck":"A","door":2}
    < {"type":"lock","door":2}
    < {"type":"lock","door":3}
    > {"type":"safe","door":3}
    < {"type":"arrived","truck":"B","kg":5000,"heat":9000}
    < {"type":"arrived","truck":"C","kg":5000,"heat":9000}
    < {"type":"tipped","truck":"A"}
    > {"type":"safe","door":2}
    > {"type":"grab","order":1,"crane":"west","column":2,"row":1,"kg":3000,"purpose":"clear","rail":{"from":0,"to":2}}
    < {"type":"unlock","door":3}
    > {"type":"tip","truck":"B","door":3}
    `
  expect_talk(plant, talk, Ending {
    waiting_trucks: 1,
    tipping_trucks: 1,
    counts: Counts { tipped_trucks: 1 },
    received_kg: 3000,
    stock: [pile(2, 1, 3000, 9000)],
    locked: [:door(2)],
  })
}

test "a locked crane finishes its feed and parks, and the other takes over" with scenarios {
  plant = one_door_plant([pile(2, 2, 12_000, good)])
  talk = `
    < {"type":"level","hopper":1,"kg":1000}
    > {"type":"grab","order":1,"crane":"west","column":2,"row":2,"kg":4000,"purpose":"feed","rail":{"from":0,"to":2}}
    < {"type":"lock","crane":"west"}
    < {"type":"grabbed","order":1,"kg":4000}
    > {"type":"feed","order":2,"crane":"west","column":1,"rail":{"from":1,"to":2}}
    < {"type":"done","order":2}
    > {"type":"park","order":3,"crane":"west","column":0,"rail":{"from":0,"to":1}}
    < {"type":"done","order":3}
    > {"type":"safe","crane":"west"}
    > {"type":"grab","order":4,"crane":"east","column":2,"row":2,"kg":4000,"purpose":"feed","rail":{"from":1,"to":5}}
    `
  expect_talk(plant, talk, Ending {
    fed: [fed(1, 4000, good, on_target_percent: 100)],
    counts: Counts { feed_grabs: 1 },
    received_kg: 12_000,
    stock: [pile(2, 2, 8000, good)],
    locked: [:crane(:west)],
  })
}

test "a stalled crane is safe at once, and gets no order until it's unlocked" with scenarios {
  plant = one_door_plant([pile(2, 2, 12_000, good)])
  talk = `
    < {"type":"level","hopper":1,"kg":1000}
    > {"type":"grab","order":1,"crane":"west","column":2,"row":2,"kg":4000,"purpose":"feed","rail":{"from":0,"to":2}}
    < {"type":"stalled","order":1,"column":1}
    < {"type":"lock","crane":"west"}
    > {"type":"safe","crane":"west"}
    < {"type":"recovered","crane":"west"}
    < {"type":"arrived","truck":"A","kg":8000,"heat":9000}
    > {"type":"tip","truck":"A","door":2}
    < {"type":"left","truck":"A","door":2}
    < {"type":"unlock","crane":"west"}
    > {"type":"grab","order":2,"crane":"west","column":2,"row":2,"kg":4000,"purpose":"feed","rail":{"from":1,"to":2}}
    `
  expect_talk(plant, talk, Ending {
    counts: Counts { departed_trucks: 1, stalls: 1 },
    received_kg: 12_000,
    stock: [pile(2, 2, 12_000, good)],
  })
}

test "the plant file's locks hold from the start, and bad locks are refused" with scenarios {
  plant = with_locks(two_door_plant(), [:crane(:west), :door(2)])
  talk = `
    > {"type":"safe","crane":"west"}
    > {"type":"safe","door":2}
    < {"type":"arrived","truck":"A","kg":8000,"heat":9000}
    > {"type":"tip","truck":"A","door":3}
    < {"type":"lock","door":2}
    > {"type":"refused","line":2,"reason":"that's already locked"}
    < {"type":"unlock","hopper":1}
    > {"type":"refused","line":3,"reason":"that isn't locked"}
    < {"type":"lock","hopper":2}
    > {"type":"refused","line":4,"reason":"there's no hopper at that column"}
    < {"type":"unlock","door":1}
    > {"type":"refused","line":5,"reason":"there's no door at that column"}
    < {"type":"lock"}
    > {"type":"refused","line":6,"reason":"name one hopper, door or crane"}
    < {"type":"lock","hopper":1,"door":9}
    > {"type":"refused","line":7,"reason":"name one hopper, door or crane"}
    < {"type":"lock","door":3}
    < {"type":"unlock","door":3}
    < {"type":"left","truck":"A","door":3}
    `
  expect_talk(plant, talk, Ending {
    counts: Counts { departed_trucks: 1 },
    locked: [:crane(:west), :door(2)],
  })
}

test "the plant file's locks get their safes before any line, even if none comes" with scenarios {
  plant = with_locks(one_door_plant([pile(2, 1, 3000, good)]), [:hopper(1), :crane(:east)])
  talk = `
    > {"type":"safe","hopper":1}
    > {"type":"safe","crane":"east"}
    `
  expect_talk(plant, talk, Ending {
    received_kg: 3000,
    stock: [pile(2, 1, 3000, good)],
    locked: [:hopper(1), :crane(:east)],
  })
}
