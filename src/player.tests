fn transcript(script: Str) -> Text {
  var player = Player.new(), lines = List<Text>()
  for line in script.lines() { lines.append(player.play(line)) }
  lines.join("\n")
}

test "an old message is ignored after its tombstone is gone" {
  script = """
    # Blank lines and comments are skipped.

    devices ann ben
    pick ann veil
    send ann ben
    repeat 1
    unpick ben veil
    sync ann ben
    deliver 1
    show
    """
  expect transcript(script) == """
    ann picks veil (ann:1)
    ann sends message 1 to ben, with 1 pick and 0 tombstones
    a copy of message 1 reaches ben
      ben gains veil
    ben unpicks veil (ben:1)
    ann and ben sync
      ann loses veil
      ben discards tombstone ben:1
    message 1 reaches ben
      ben ignores pick ann:1 of veil, which was removed
    the state is now:
      ann: no favorites
      ben: no favorites
    """
}

test "faults are told as they happen" {
  script = """
    devices ann ben
    unpick ann veil
    pick ann veil
    send ann ben
    send ann ben
    offline ben
    repeat 1
    online ben
    crash ben
    deliver 1
    restart ben
    lose 2
    settle
    """
  expect transcript(script) == """
    ann has no pick of veil to remove
    ann picks veil (ann:1)
    ann sends message 1 to ben, with 1 pick and 0 tombstones
    ann sends message 2 to ben, with 1 pick and 0 tombstones
    ben goes offline
    a copy of message 1 is lost, since ben is away
    ben comes online
    ben crashes
    message 1 is lost, since ben is away
    ben restarts
    message 2 is lost
    the reachable devices catch up
      ben gains veil
    """
}

test "a step that can't happen is a mistake in the script" {
  (steps, message) = each(
    ("crash ann\npick ann veil", "ann has crashed, and hasn't restarted"),
    ("offline ben\nsync ann ben", "ben is offline"),
    ("send ann ann", "a device can't send to itself"),
    ("send ann ben\ndeliver 1\ndeliver 1", "message 1 isn't in flight"),
  )
  expect transcript("devices ann ben\n{steps}") fails Mistake { message }
}
