// Trucks that leave without tipping, or share a name.
import server/scenarios
import /src/bunker { Counts }
import /src/samples { one_door_plant, pile }
import ./talk { Ending, expect_talk }

test "a truck that leaves gives its own door, or none if it was waiting" with scenarios {
  plant = one_door_plant([])
  talk = `
    < {"type":"arrived","truck":"A","kg":8000,"heat":9000}
    > {"type":"tip","truck":"A","door":2}
    < {"type":"arrived","truck":"B","kg":8000,"heat":9000}
    < {"type":"arrived","truck":"C","kg":8000,"heat":9000}
    < {"type":"left","truck":"A","door":3}
    > {"type":"refused","line":4,"reason":"that truck isn't at that door"}
    < {"type":"left","truck":"B","door":2}
    > {"type":"refused","line":5,"reason":"that truck isn't at that door"}
    < {"type":"left","truck":"Z","door":2}
    > {"type":"refused","line":6,"reason":"no truck of that name is here"}
    < {"type":"left","truck":"B"}
    < {"type":"left","truck":"A","door":2}
    > {"type":"tip","truck":"C","door":2}
    `
  expect_talk(plant, talk, Ending { tipping_trucks: 1, counts: Counts { departed_trucks: 2 } })
}

test "a second truck of the same name can't free the first one's door" with scenarios {
  plant = one_door_plant([pile(2, 2, 3000, 9500)])
  talk = `
    < {"type":"arrived","truck":"A","kg":8000,"heat":9000}
    > {"type":"tip","truck":"A","door":2}
    < {"type":"level","hopper":1,"kg":1000}

    // A second A is refused and goes away, while the first is still tipping.
    < {"type":"arrived","truck":"A","kg":7000,"heat":9000}
    > {"type":"refused","line":3,"reason":"a truck of that name is already here"}
    < {"type":"left","truck":"A"}
    > {"type":"refused","line":4,"reason":"that truck is at a door, so say which"}

    // Only now may a crane pass beneath the door.
    < {"type":"tipped","truck":"A"}
    > {"type":"grab","order":1,"crane":"west","column":2,"row":1,"kg":4000,"purpose":"feed","rail":{"from":0,"to":2}}
    `
  expect_talk(plant, talk, Ending {
    counts: Counts { tipped_trucks: 1 },
    received_kg: 11_000,
    stock: [pile(2, 1, 8000, 9000), pile(2, 2, 3000, 9500)],
  })
}
