// The proof would say nothing if no route could meet its conditions.
test "clients who only meet the studio lose their tombstones" {
  var network = Network.new(4)
  for id in 0..4 {
    _ = network.pick(id, "keep")
    _ = network.pick(id, "drop")
    _ = network.unpick(id, "drop")
  }

  any_route_clears_the_tombstones(edit network, [1, 0, 2, 0, 3])
  for device in network.devices {
    expect device.favorites() == ["keep"] and device.ledger.tombstones.is_empty()
  }
}
