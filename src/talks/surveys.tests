// Surveys, and grabs that weigh more than the books say that the pit holds.
import server/scenarios
import /src/bunker { Counts }
import /src/plant { Plant }
import /src/samples { good, layered, one_door_plant, pile }
import ./talk { Ending, expect_talk, fed }

test "a survey opens a door that waste on the books had shut" with scenarios {
  plant = one_door_plant([pile(2, 1, 3000, 9500)])
  talk = `
    // The books have 3,000 kg beneath the door, so this load doesn't fit.
    < {"type":"arrived","truck":"A","kg":18000,"heat":9000}
    > {"type":"grab","order":1,"crane":"west","column":2,"row":1,"kg":3000,"purpose":"clear","rail":{"from":0,"to":2}}
    < {"type":"surveyed","column":2,"row":1,"kg":0}
    > {"type":"refused","line":2,"reason":"that pile is in use"}
    < {"type":"grabbed","order":1,"kg":0}
    > {"type":"park","order":2,"crane":"west","column":0,"rail":{"from":0,"to":2}}
    < {"type":"done","order":2}

    // With the crane gone, the survey is accepted and the truck gets the door.
    < {"type":"surveyed","column":2,"row":1,"kg":0}
    > {"type":"tip","truck":"A","door":2}
    < {"type":"surveyed","column":2,"row":1,"kg":0}
    > {"type":"refused","line":6,"reason":"that pile is in use"}
    < {"type":"tipped","truck":"A"}
    > {"type":"grab","order":3,"crane":"west","column":2,"row":1,"kg":4000,"purpose":"clear","rail":{"from":0,"to":2}}
    `
  expect_talk(plant, talk, Ending {
    counts: Counts { tipped_trucks: 1, clear_grabs: 1, light_grabs: 1 },
    received_kg: 18_000,
    corrected_kg: -3000,
    stock: [pile(2, 1, 18_000, 9000)],
  })
}

test "a survey's loss or gain is at the floor of its pile" with scenarios {
  stock = [1, 2].map(column => layered(column, 2, [(3000, 9500), (2000, 10_500)]))
  plant = Plant { ..one_door_plant(stock), level_timeout_s: 86_400 }
  talk = `
    < {"type":"surveyed","column":1,"row":2,"kg":1500}
    < {"type":"surveyed","column":2,"row":2,"kg":5600}
    < {"type":"surveyed","column":3,"row":2,"kg":20000}
    < {"type":"surveyed","column":4,"row":2,"kg":0}
    `
  expect_talk(plant, talk, Ending {
    received_kg: 27_100,
    corrected_kg: 17_100,
    stock: [
      pile(1, 2, 1500, 10_500),
      layered(2, 2, [(3600, 9500), (2000, 10_500)]),
      pile(3, 2, 20_000, good),
    ],
  })
}

test "a survey has to fit the pit, and corrections that cancel out aren't reported" with scenarios {
  plant = one_door_plant([pile(2, 2, 3000, 9500)])
  talk = `
    < {"type":"surveyed","column":5,"row":2,"kg":0}
    > {"type":"refused","line":1,"reason":"there's no such pile"}
    < {"type":"surveyed","column":2,"row":3,"kg":20001}
    > {"type":"refused","line":2,"reason":"there's no such pile"}
    < {"type":"surveyed","column":0,"row":1,"kg":0}
    > {"type":"refused","line":3,"reason":"there's no such pile"}
    < {"type":"surveyed","column":2,"row":2,"kg":20001}
    > {"type":"refused","line":4,"reason":"the load is more than a pile can hold"}
    < {"type":"surveyed","column":2,"row":2,"kg":2000}
    < {"type":"surveyed","column":3,"row":2,"kg":1000}
    `
  expect_talk(plant, talk, Ending {
    received_kg: 3000,
    stock: [pile(2, 2, 2000, 9500), pile(3, 2, 1000, good)],
  })
}

test "a kilogram more than the pit holds doesn't stop a crane" with scenarios {
  plant = one_door_plant([pile(2, 2, 3000, 9500)])
  talk = `
    < {"type":"level","hopper":1,"kg":1000}
    > {"type":"grab","order":1,"crane":"west","column":2,"row":2,"kg":3000,"purpose":"feed","rail":{"from":0,"to":2}}
    < {"type":"grabbed","order":1,"kg":3001}
    > {"type":"feed","order":2,"crane":"west","column":1,"rail":{"from":1,"to":2}}
    < {"type":"done","order":2}
    > {"type":"park","order":3,"crane":"west","column":0,"rail":{"from":0,"to":1}}
    < {"type":"arrived","truck":"A","kg":8000,"heat":9000}
    > {"type":"tip","truck":"A","door":2}
    `
  expect_talk(plant, talk, Ending {
    fed: [fed(1, 3001, 9500, on_target_percent: 100)],
    tipping_trucks: 1,
    counts: Counts { feed_grabs: 1 },
    received_kg: 3001,
    corrected_kg: 1,
  })
}

test "a grab may outweigh the pit by a full grab, and no more" with scenarios {
  plant = one_door_plant([pile(2, 2, 3000, 9500)])
  talk = `
    < {"type":"level","hopper":1,"kg":1000}
    > {"type":"grab","order":1,"crane":"west","column":2,"row":2,"kg":3000,"purpose":"feed","rail":{"from":0,"to":2}}
    < {"type":"grabbed","order":1,"kg":7001}
    > {"type":"refused","line":2,"reason":"the grab weighs more than the pit holds"}
    < {"type":"grabbed","order":1,"kg":7000}
    > {"type":"feed","order":2,"crane":"west","column":1,"rail":{"from":1,"to":2}}
    `
  expect_talk(plant, talk, Ending {
    counts: Counts { feed_grabs: 1 },
    received_kg: 7000,
    corrected_kg: 4000,
    in_grabs_kg: 7000,
  })
}
