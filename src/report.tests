fn roster() -> Roster { Roster.parse(["devices", "studio", "ann", "ben"]) }

test "the state shows who is away, and whom each tombstone waits for" {
  var network = Network.new(3)
  for photo in ["veil", "rings", "cake"] { _ = network.pick(1, photo) }
  _ = network.unpick(1, "rings")
  _ = network.send(1, 2)
  network.sync(0, 1)
  _ = network.unpick(0, "cake")
  network.crash(0)
  network.set_online(2, false)
  expect describe_network(network, roster()) == [
    "studio (crashed): veil",
    "  tombstone ann:4 for rings waits for ben",
    "  tombstone studio:1 for cake waits for ann, ben",
    "ann: cake, veil",
    "  tombstone ann:4 for rings waits for ben",
    "ben (offline): no favorites",
    "message 1 is in flight from ann to ben",
  ]
}
