fn transcript(script: Str) -> Text {
  var player = Player.new(), lines = List<Text>()
  for line in script.lines() { lines.append(player.play(line)) }
  lines.join("\n")
}

test "an old message is ignored after its tombstone is gone" {
  script = """
    # Blank lines and comments are skipped.

    devices ann ben
    pick ann veil
    send ann ben
    repeat 1
    unpick ben veil
    sync ann ben
    deliver 1
    show
    """
  expect transcript(script) == """
    ann picks veil (ann:1)
    ann sends message 1 to ben, with 1 pick and 0 tombstones
    a copy of message 1 reaches ben
      ben gains veil
    ben unpicks veil (ben:1)
    ann and ben sync
      ann loses veil
      ben discards tombstone ben:1
    message 1 reaches ben
      ben ignores pick ann:1 of veil, which was removed
    the state is now:
      ann: no favorites
      ben: no favorites
    """
}

test "faults are told as they happen" {
  script = """
    devices ann ben
    unpick ann veil
    pick ann veil
    send ann ben
    send ann ben
    offline ben
    repeat 1
    online ben
    crash ben
    deliver 1
    restart ben
    lose 2
    settle
    """
  expect transcript(script) == """
    ann has no pick of veil to remove
    ann picks veil (ann:1)
    ann sends message 1 to ben, with 1 pick and 0 tombstones
    ann sends message 2 to ben, with 1 pick and 0 tombstones
    ben goes offline
    a copy of message 1 is lost, since ben is away
    ben comes online
    ben crashes
    message 1 is lost, since ben is away
    ben restarts
    message 2 is lost
    the reachable devices catch up
      ben gains veil
    """
}

test "a step that can't happen is a mistake in the script" {
  (steps, message) = each(
    ("crash ann\npick ann veil", "ann has crashed, and hasn't restarted"),
    ("offline ben\nsync ann ben", "ben is offline"),
    ("crash ann\nenroll cy", "ann has crashed, and hasn't restarted"),
    ("offline ann\nenroll cy", "ann is offline"),
    ("enroll cy\nenroll cy", "the name cy has been used already"),
    ("send ann ann", "a device can't send to itself"),
    ("send ann ben\ndeliver 1\ndeliver 1", "message 1 isn't in flight"),
  )
  expect transcript("devices ann ben\n{steps}") fails Mistake { message }
}

test "a newcomer starts with the studio's picks and tombstones" {
  script = """
    devices studio ann ben
    pick ann veil
    pick ann cake
    settle
    unpick ann cake
    sync ann studio
    enroll cy
    unpick studio veil
    show
    settle
    show
    """
  expect transcript(script) == """
    ann picks veil (ann:1)
    ann picks cake (ann:2)
    the reachable devices catch up
      studio gains cake
      studio gains veil
      ben gains cake
      ben gains veil
    ann unpicks cake (ann:3)
    ann and studio sync
      studio loses cake
      studio stores tombstone ann:3
    studio enrolls cy
      cy gains veil
      cy stores tombstone ann:3
    studio unpicks veil (studio:1)
    the state is now:
      studio: no favorites
        tombstone ann:3 for cake waits for ben
        tombstone studio:1 for veil waits for ann, ben, cy
      ann: veil
        tombstone ann:3 for cake waits for ben
      ben: cake, veil
      cy: veil
        tombstone ann:3 for cake waits for ben
    the reachable devices catch up
      studio discards tombstone ann:3
      studio discards tombstone studio:1
      ann hears that cy is enrolled
      ann loses veil
      ann discards tombstone ann:3
      ben hears that cy is enrolled
      ben loses cake
      ben loses veil
      cy loses veil
      cy discards tombstone ann:3
    the state is now:
      studio: no favorites
      ann: no favorites
      ben: no favorites
      cy: no favorites
    """
}

test "a tombstone waits for a newcomer that its maker hadn't heard of" {
  script = """
    devices studio ann
    pick ann veil
    settle
    enroll cy
    offline cy
    unpick ann veil
    show
    sync ann studio
    show
    online cy
    send ann cy
    deliver 1
    settle
    show
    """
  expect transcript(script) == """
    ann picks veil (ann:1)
    the reachable devices catch up
      studio gains veil
    studio enrolls cy
      cy gains veil
    cy goes offline
    ann unpicks veil (ann:2)
    the state is now:
      studio: veil
      ann: no favorites
        tombstone ann:2 for veil waits for studio
      cy (offline): veil
    ann and studio sync
      ann hears that cy is enrolled
      studio loses veil
      studio stores tombstone ann:2
    the state is now:
      studio: no favorites
        tombstone ann:2 for veil waits for cy
      ann: no favorites
        tombstone ann:2 for veil waits for cy
      cy (offline): veil
    cy comes online
    ann sends message 1 to cy, with 0 picks and 1 tombstone
    message 1 reaches cy
      cy loses veil
    the reachable devices catch up
      studio discards tombstone ann:2
      ann discards tombstone ann:2
    the state is now:
      studio: no favorites
      ann: no favorites
      cy: no favorites
    """
}

test "an old message brings nothing back on a newcomer" {
  script = """
    devices studio ann
    pick ann veil
    pick ann cake
    enroll cy
    send ann cy
    settle
    unpick ann cake
    settle
    unpick ann veil
    pick cy veil
    settle
    deliver 1
    show
    """
  expect transcript(script) == """
    ann picks veil (ann:1)
    ann picks cake (ann:2)
    studio enrolls cy
    ann sends message 1 to cy, with 2 picks and 0 tombstones
    the reachable devices catch up
      studio gains cake
      studio gains veil
      ann hears that cy is enrolled
      cy gains cake
      cy gains veil
    ann unpicks cake (ann:3)
    the reachable devices catch up
      studio loses cake
      ann discards tombstone ann:3
      cy loses cake
    ann unpicks veil (ann:4)
    cy picks veil (cy:1)
    the reachable devices catch up
      ann gains veil
      ann discards tombstone ann:4
    message 1 reaches cy
      cy ignores pick ann:1 of veil, which was removed
      cy ignores pick ann:2 of cake, which was removed
    the state is now:
      studio: veil
      ann: veil
      cy: veil
    """
}
