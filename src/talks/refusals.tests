// Lines that the worker refuses. More are among the talks on surveys, trucks, locks and requests.
import server/scenarios
import /src/bunker { Counts }
import /src/samples { good, pile, wide_plant }
import ./talk { Ending, expect_talk, fed }

test "a line that doesn't fit is refused by its number, and its order stays open" with scenarios {
  plant = wide_plant([pile(2, 2, 20_000, good)])
  talk = `
    < {"type":"level","hopper":2,"kg":5000}
    > {"type":"grab","order":1,"crane":"west","column":2,"row":2,"kg":4000,"purpose":"feed","rail":{"from":0,"to":2}}
    < {"type":"done","order":1}
    > {"type":"refused","line":2,"reason":"a grab is answered by grabbed, and any other order by done"}
    < {"type":"grabbed","order":2,"kg":4000}
    > {"type":"refused","line":3,"reason":"no crane has that order"}

    // A blank line is skipped, but counted.
    <
    < {"type":"recovered","crane":"west"}
    > {"type":"refused","line":5,"reason":"that crane isn't stalled"}
    < {"type":"tipped","truck":"A"}
    > {"type":"refused","line":6,"reason":"that truck isn't at a door"}
    < {"type":"arrived","truck":"A","kg":30001,"heat":9000}
    > {"type":"refused","line":7,"reason":"the load is more than a pile can hold"}
    < {"type":"level","hopper":3,"kg":0}
    > {"type":"refused","line":8,"reason":"there's no hopper at that column"}
    < {"type":"grabbed","order":1,"kg":4000}
    > {"type":"feed","order":2,"crane":"west","column":2,"rail":{"from":2,"to":2}}
    < {"type":"grabbed","order":2,"kg":4000}
    > {"type":"refused","line":10,"reason":"a grab is answered by grabbed, and any other order by done"}
    < {"type":"done","order":2}
    > {"type":"grab","order":3,"crane":"west","column":2,"row":2,"kg":4000,"purpose":"feed","rail":{"from":2,"to":2}}
    `
  expect_talk(plant, talk, Ending {
    fed: [fed(2, 4000, good, on_target_percent: 100)],
    counts: Counts { feed_grabs: 1 },
    received_kg: 20_000,
    stock: [pile(2, 2, 16_000, good)],
  })
}

test "after a stall outside its stretch, nothing more is ordered" with scenarios {
  plant = wide_plant([pile(2, 2, 20_000, good), pile(11, 2, 20_000, good)])
  talk = `
    < {"type":"level","hopper":2,"kg":0}
    > {"type":"grab","order":1,"crane":"west","column":2,"row":2,"kg":4000,"purpose":"feed","rail":{"from":0,"to":2}}
    < {"type":"stalled","order":1,"column":3}
    > {"type":"refused","line":2,"reason":"the crane is outside the stretch of rail that it was given"}

    // East could feed this hopper, but no stretch is known to be clear.
    < {"type":"level","hopper":11,"kg":0}
    `
  expect_talk(plant, talk, Ending {
    received_kg: 40_000,
    stock: [pile(2, 2, 20_000, good), pile(11, 2, 20_000, good)],
  })
}
