fn roster() -> Roster { Roster.parse(["devices", "studio", "ann", "ben"]) }

test "changes are to favorites and tombstones" {
  var network = Network.new(3)
  _ = network.pick(1, "veil")
  network.settle()
  _ = network.unpick(1, "veil")
  _ = network.pick(1, "cake")
  first = Watch.new(network.devices[0], [])
  network.sync(0, 1)
  second = Watch.new(network.devices[0], [])
  expect first.describe_changes(network, roster())
    == ["  studio gains cake", "  studio loses veil", "  studio stores tombstone ann:2"]

  network.settle()
  expect second.describe_changes(network, roster()) == ["  studio discards tombstone ann:2"]
}
