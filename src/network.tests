fn Network.send_now(edit self, from: DeviceId, to: DeviceId) {
  id = @send(from, to)
  expect @deliver_copy(id) == :arrived
  @drop(id)
}

test "a device that is offline can pick, but can't send or receive" {
  var network = Network.new(2)
  network.set_online(0, false)
  _ = network.pick(0, "veil")
  _ = network.pick(1, "cake")
  expect network.send(0, 1) fails :offline(0)
  id = network.send(1, 0)
  expect network.deliver_copy(id) == :lost
  expect network.devices[0].favorites() == ["veil"]

  network.set_online(0, true)
  expect network.deliver_copy(id) == :arrived
  expect network.devices[0].favorites() == ["cake", "veil"]
}

test "a device that has crashed does nothing until it restarts" {
  var network = Network.new(2)
  before = network.pick(0, "veil")
  network.crash(0)
  expect network.pick(0, "cake") fails :crashed(0)
  expect network.unpick(0, "veil") fails :crashed(0)
  expect network.send(0, 1) fails :crashed(0)
  id = network.send(1, 0)
  expect network.deliver_copy(id) == :lost

  network.restart(0)
  expect network.pick(0, "cake") != before
  expect network.devices[0].favorites() == ["cake", "veil"]
}

test "a device that crashes while it's offline restarts offline" {
  var network = Network.new(2)
  network.set_online(0, false)
  network.crash(0)
  network.restart(0)
  _ = network.pick(0, "veil")
  expect network.send(0, 1) fails :offline(0)
}

test "putting a device in the state that it's in changes nothing" {
  var network = Network.new(2)
  _ = network.pick(0, "veil")
  network.sync(0, 1)
  is_online = each(true, false)
  is_running = each(true, false)
  network.set_online(0, is_online)
  if not is_running { network.crash(0) }

  before = network
  network.set_online(0, is_online)
  if is_running { network.restart(0) } else { network.crash(0) }
  expect network.devices == before.devices and network.statuses == before.statuses
}

test "an acknowledgment that came before a crash still counts after it" {
  var network = Network.new(3)
  _ = network.pick(0, "veil")
  _ = network.unpick(0, "veil")
  network.send_now(0, 1)
  network.send_now(0, 2)
  network.send_now(1, 0)
  network.crash(0)
  network.restart(0)
  expect network.devices[0].ledger.tombstones.size == 1

  network.send_now(2, 0)
  expect network.devices[0].ledger.tombstones.is_empty()
}

test "only a message that is in flight can arrive or be dropped" {
  var network = Network.new(2)
  expect network.send(0, 0) fails :to_itself
  expect network.send(0, 1) == 1
  network.drop(1)
  expect network.deliver_copy(1) fails :not_in_flight(1)
  expect network.drop(1) fails :not_in_flight(1)
}

test "one sync carries changes and acknowledgments both ways" {
  var network = Network.new(2)
  for id in 0..2 {
    _ = network.pick(id, "keep{id}")
    _ = network.pick(id, "drop{id}")
    _ = network.unpick(id, "drop{id}")
  }

  network.sync(0, 1)
  for device in network.devices {
    expect device.favorites() == ["keep0", "keep1"] and device.ledger.tombstones.is_empty()
  }

  network.crash(1)
  expect network.sync(0, 1) fails :crashed(1)
  expect network.sync(1, 0) fails :crashed(1)
  expect network.sync(0, 0) fails :to_itself
}

test "settling leaves out a device that is away, and tombstones wait for it" {
  away = each(0..4)
  var network = Network.new(4)
  _ = network.pick(0, "veil")
  _ = network.pick(3, "cake")
  network.settle()
  network.set_online(away, false)
  _ = network.unpick((away + 3) % 4, "veil")
  network.settle()
  for id, device in network.devices {
    expect device.favorites() == if id == away { ["cake", "veil"] } else { ["cake"] }
    expect device.ledger.tombstones.size == if id == away { 0 } else { 1 }
  }

  network.set_online(away, true)
  network.settle()
  for device in network.devices {
    expect device.favorites() == ["cake"] and device.ledger.tombstones.is_empty()
  }
}

test "a tombstone goes even if the studio crashes between its clients' visits" {
  studio = 0
  var network = Network.new(3)
  _ = network.pick(studio, "veil")
  _ = network.unpick(studio, "veil")

  // The first client comes again, to hear that the second has acknowledged it.
  for client in [1, 2, 1] {
    network.sync(studio, client)
    network.crash(studio)
    network.restart(studio)
  }

  expect network.devices.map(device => device.ledger.tombstones.size) == [0, 0, 0]
}
