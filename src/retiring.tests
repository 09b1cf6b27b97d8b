// What `play` tells when a device is retired.
import ./playing { transcript }

test "news is passed on in order, and a retired device holds no tombstone up" {
  script = """
    devices studio ann ben tablet
    pick ann veil
    settle
    offline tablet
    unpick ann veil
    settle
    offline studio
    retire tablet
    online studio
    enroll phone
    sync studio ann
    crash ann
    restart ann
    show
    send ann ben
    repeat 1
    deliver 1
    show
    """
  expect transcript(script) == """
    ann picks veil (ann:1)
    the reachable devices catch up
      studio gains veil
      ben gains veil
      tablet gains veil
    tablet goes offline
    ann unpicks veil (ann:2)
    the reachable devices catch up
      studio loses veil
      studio stores tombstone ann:2
      ben loses veil
      ben stores tombstone ann:2
    studio goes offline
    studio retires tablet
      studio discards tombstone ann:2
    studio comes online
    studio enrolls phone
    studio and ann sync
      ann hears that tablet is retired
      ann hears that phone is enrolled
      ann discards tombstone ann:2
    ann crashes
    ann restarts
    the state is now:
      studio: no favorites
      ann: no favorites
      ben: no favorites
        tombstone ann:2 for veil waits for tablet
      tablet (offline) (retired): veil
      phone: no favorites
    ann sends message 1 to ben, with 0 picks and 0 tombstones
    a copy of message 1 reaches ben
      ben hears that tablet is retired
      ben hears that phone is enrolled
      ben discards tombstone ann:2
    message 1 reaches ben
    the state is now:
      studio: no favorites
      ann: no favorites
      ben: no favorites
      tablet (offline) (retired): veil
      phone: no favorites
    """
}

test "a retired device is only refused by those that have heard" {
  script = """
    devices studio ann tablet
    pick tablet veil
    send tablet ann
    settle
    unpick ann veil
    pick tablet cake
    send tablet studio
    retire tablet
    repeat 2
    deliver 1
    deliver 2
    pick tablet rings
    send tablet ann
    deliver 3
    settle
    unpick tablet rings
    send tablet ann
    crash ann
    repeat 4
    restart ann
    deliver 4
    settle
    show
    """
  expect transcript(script) == """
    tablet picks veil (tablet:1)
    tablet sends message 1 to ann, with 1 pick and 0 tombstones
    the reachable devices catch up
      studio gains veil
      ann gains veil
    ann unpicks veil (ann:1)
    tablet picks cake (tablet:2)
    tablet sends message 2 to studio, with 1 pick and 0 tombstones
    studio retires tablet
    a copy of message 2 is refused, since tablet is retired
    message 1 reaches ann
      ann ignores pick tablet:1 of veil, which was removed
    message 2 is refused, since tablet is retired
    tablet picks rings (tablet:3)
    tablet sends message 3 to ann, with 2 picks and 0 tombstones
    message 3 reaches ann
      ann gains cake
      ann gains rings
    the reachable devices catch up
      studio gains cake
      studio gains rings
      studio loses veil
      ann hears that tablet is retired
      ann discards tombstone ann:1
    tablet unpicks rings (tablet:4)
    tablet sends message 4 to ann, with 1 pick and 1 tombstone
    ann crashes
    a copy of message 4 is lost, since ann is away
    ann restarts
    message 4 is refused, since tablet is retired
    the reachable devices catch up
    the state is now:
      studio: cake, rings
      ann: cake, rings
      tablet (retired): cake, veil
        tombstone tablet:4 for rings waits for studio, ann
    """
}

test "a retired device's pick stops counting when all that it reached are retired too" {
  script = """
    devices studio phone tablet
    retire tablet
    pick tablet veil
    sync tablet phone
    retire phone
    crash phone
    offline phone
    settle
    show
    """
  expect transcript(script).lines().last_items(4) == [
    "the state is now:",
    "  studio: no favorites",
    "  phone (crashed) (offline) (retired): veil",
    "  tablet (retired): veil",
  ]
}
