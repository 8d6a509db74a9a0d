import ./waste

test "waits include the trucks that are still in the queue" {
  var gate = Gate {}
  expect gate.waits(0) is none

  gate.queue.push(Truck { name: "A", load: waste.nothing, arrived_at: 10 })
  gate.queue.push(Truck { name: "B", load: waste.nothing, arrived_at: 40 })
  expect gate.position("B") == 1 and gate.position("C") is none
  expect gate.release(0, 70).name == "A"
  expect gate.waits(80) == Waits { mean_s: 50, longest_s: 60 }
  expect gate.waits(140) == Waits { mean_s: 80, longest_s: 100 }
}
