// What `play` tells of picks, removals, messages and faults. Its other subjects have their own
// files: enrolling, retiring, redirecting, words and mistakes.
import ./playing { transcript }

test "an old message is ignored after its tombstone is gone" {
  script = """
    # Blank lines and comments are skipped.

    devices ann ben
    pick ann veil
    send ann ben
    repeat 1
    unpick ben veil
    sync ann ben
    deliver 1
    show
    """
  expect transcript(script) == """
    ann picks veil (ann:1)
    ann sends message 1 to ben, with 1 pick and 0 tombstones
    a copy of message 1 reaches ben
      ben gains veil
    ben unpicks veil (ben:1)
    ann and ben sync
      ann loses veil
      ben discards tombstone ben:1
    message 1 reaches ben
      ben ignores pick ann:1 of veil, which was removed
    the state is now:
      ann: no favorites
      ben: no favorites
    """
}

test "faults are told as they happen" {
  script = """
    devices ann ben
    unpick ann veil
    pick ann veil
    send ann ben
    send ann ben
    offline ben
    repeat 1
    online ben
    crash ben
    deliver 1
    restart ben
    lose 2
    settle
    """
  expect transcript(script) == """
    ann has no pick of veil to remove
    ann picks veil (ann:1)
    ann sends message 1 to ben, with 1 pick and 0 tombstones
    ann sends message 2 to ben, with 1 pick and 0 tombstones
    ben goes offline
    a copy of message 1 is lost, since ben is away
    ben comes online
    ben crashes
    message 1 is lost, since ben is away
    ben restarts
    message 2 is lost
    the reachable devices catch up
      ben gains veil
    """
}

test "what the recipient had acknowledged is neither counted as sent, nor told as ignored" {
  script = """
    devices studio ann ben
    pick ann veil
    pick ann cake
    unpick ann cake
    sync ann ben
    send ann ben
    unpick ben veil
    deliver 1
    """
  expect transcript(script).lines().last_items(3) == [
    "ann sends message 1 to ben, with 0 picks and 0 tombstones",
    "ben unpicks veil (ben:1)",
    "message 1 reaches ben",
  ]
}

test "ignored picks are told in the sender's order, where the last took a removed one's place" {
  script = """
    devices studio ann ben
    pick ann arch
    pick ann bride
    pick ann cake
    pick ann dance
    unpick ann arch
    send ann ben
    unpick ann cake
    unpick ann bride
    unpick ann dance
    sync ann ben
    deliver 1
    """
  expect transcript(script) == """
    ann picks arch (ann:1)
    ann picks bride (ann:2)
    ann picks cake (ann:3)
    ann picks dance (ann:4)
    ann unpicks arch (ann:5)
    ann sends message 1 to ben, with 3 picks and 1 tombstone
    ann unpicks cake (ann:6)
    ann unpicks bride (ann:7)
    ann unpicks dance (ann:8)
    ann and ben sync
      ben stores tombstone ann:5
      ben stores tombstone ann:6
      ben stores tombstone ann:7
      ben stores tombstone ann:8
    message 1 reaches ben
      ben ignores pick ann:4 of dance, which was removed
      ben ignores pick ann:2 of bride, which was removed
      ben ignores pick ann:3 of cake, which was removed
    """
}

// A page holds 32 of a device's tags (tag_map.stet), so cake ends Ann's first and rings begins her
// next.
test "messages count and bring the right picks on both sides of a page's edge" {
  veils = "pick ann veil\n".repeat(31)
  veils_told = List.filled_by(31, at => "ann picks veil (ann:{at + 1})\n").join("")
  rest = """
    settle
    pick ann cake
    pick ann rings
    sync ann studio
    unpick ann cake
    pick ann veil
    send ann studio
    send ann ben
    deliver 2
    deliver 1
    unpick ben veil
    settle
    show
    """
  rest_told = """
    the reachable devices catch up
      studio gains veil
      ben gains veil
    ann picks cake (ann:32)
    ann picks rings (ann:33)
    ann and studio sync
      studio gains cake
      studio gains rings
    ann unpicks cake (ann:34)
    ann picks veil (ann:35)
    ann sends message 1 to studio, with 1 pick and 1 tombstone
    ann sends message 2 to ben, with 2 picks and 1 tombstone
    message 2 reaches ben
      ben gains rings
      ben stores tombstone ann:34
    message 1 reaches studio
      studio loses cake
      studio stores tombstone ann:34
    ben unpicks veil (ben:1)
    the reachable devices catch up
      studio loses veil
      studio discards tombstone ann:34
      ann loses veil
      ann discards tombstone ann:34
      ben discards tombstone ann:34
      ben discards tombstone ben:1
    the state is now:
      studio: rings
      ann: rings
      ben: rings
    """
  expect transcript("devices studio ann ben\n{veils}{rest}") == veils_told + rest_told
}
