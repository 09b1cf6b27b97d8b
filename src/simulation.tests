test "devices that differ, or still hold a tombstone, haven't converged" {
  var simulation = Simulation { plan: Plan { devices: 2 }, network: Network.new(2) }
  simulation.take_step(:pick(0, "veil"))
  expect not simulation.has_converged()
  expect simulation.summary()[5..]
    == ["THE DEVICES DID NOT CONVERGE", "studio: veil", "client1: no favorites"]

  simulation.take_step(:unpick(0, "veil"))
  expect not simulation.has_converged()

  simulation.take_step(:settle)
  expect simulation.has_converged() and simulation.tally.most_tombstones == 1
}

test "while every message is lost, no tombstone goes" {
  simulation = Simulation.run(Plan { devices: 2, photos: 1, loss: 100 })
  expect simulation.tally.most_tombstones * 2 >= simulation.tally.removals > 0
  expect simulation.has_converged()
}
