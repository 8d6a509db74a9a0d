// The worker's own choice of a pile to mix.
import server/scenarios
import /src/bunker { Counts }
import /src/samples { layered, pile, wide_plant }
import ./talk { Ending, expect_talk }

test "a wet pile that can't be mixed doesn't stop the mixing of others" with scenarios {
  plant =
    wide_plant([pile(1, 2, 28_000, 8500), pile(11, 2, 28_000, 8600), pile(12, 2, 12_000, 13_000)])
  talk = `
    < {"type":"level","hopper":2,"kg":18000}
    < {"type":"level","hopper":11,"kg":18000}
    > {"type":"grab","order":1,"crane":"east","column":11,"row":2,"kg":4000,"purpose":"mix","rail":{"from":11,"to":13}}
    < {"type":"grabbed","order":1,"kg":4000}
    > {"type":"drop","order":2,"crane":"east","column":12,"row":2,"rail":{"from":11,"to":12}}
    `
  expect_talk(plant, talk, Ending {
    counts: Counts { mix_grabs: 1 },
    received_kg: 68_000,
    in_grabs_kg: 4000,
    stock: [pile(1, 2, 28_000, 8500), pile(11, 2, 24_000, 8600), pile(12, 2, 12_000, 13_000)],
  })
}

test "a pile rests after a light grab, even if the load goes back on it" with scenarios {
  plant = wide_plant([pile(3, 2, 20_000, 6500), pile(4, 2, 28_000, 11_500)])
  talk = `
    < {"type":"level","hopper":2,"kg":18000}
    < {"type":"level","hopper":11,"kg":18000}
    > {"type":"grab","order":1,"crane":"west","column":4,"row":2,"kg":4000,"purpose":"mix","rail":{"from":0,"to":4}}
    < {"type":"grabbed","order":1,"kg":2000}
    > {"type":"drop","order":2,"crane":"west","column":4,"row":2,"rail":{"from":4,"to":4}}
    < {"type":"done","order":2}
    > {"type":"park","order":3,"crane":"west","column":0,"rail":{"from":0,"to":4}}
    < {"type":"done","order":3}

    // The low hopper is fed from the wetter pile, since the better one is still resting.
    < {"type":"level","hopper":2,"kg":5000}
    > {"type":"grab","order":4,"crane":"west","column":3,"row":2,"kg":4000,"purpose":"feed","rail":{"from":0,"to":3}}
    `
  expect_talk(plant, talk, Ending {
    counts: Counts { mix_grabs: 1, light_grabs: 1 },
    received_kg: 48_000,
    stock: [pile(3, 2, 20_000, 6500), layered(4, 2, [(22_000, 11_500), (6000, 11_500)])],
  })
}
