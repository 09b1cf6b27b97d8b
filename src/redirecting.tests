// What `play` tells when a message is redirected.
import ./playing { transcript }

test "a message to a retired phone can go to a newcomer that its sender hasn't heard of" {
  script = """
    devices studio phone ben
    pick ben veil
    pick ben cake
    send ben phone
    offline ben
    retire phone
    enroll tablet
    redirect 1 tablet
    show
    deliver 1
    show
    """
  expect transcript(script) == """
    ben picks veil (ben:1)
    ben picks cake (ben:2)
    ben sends message 1 to phone, with 2 picks and 0 tombstones
    ben goes offline
    studio retires phone
    studio enrolls tablet
    message 1 from ben now goes to tablet
    the state is now:
      studio: no favorites
      phone (retired): no favorites
      ben (offline): cake, veil
      tablet: no favorites
      message 1 is in flight from ben to tablet
    message 1 reaches tablet
      tablet gains cake
      tablet gains veil
    the state is now:
      studio: no favorites
      phone (retired): no favorites
      ben (offline): cake, veil
      tablet: cake, veil
    """
}

test "a redirect needs nobody there, moves one message, and brings no later pick" {
  script = """
    devices studio ann ben
    pick studio veil
    send studio ann
    send studio ann
    pick studio cake
    crash studio
    offline ann
    redirect 1 ben
    deliver 1
    show
    """
  expect transcript(script) == """
    studio picks veil (studio:1)
    studio sends message 1 to ann, with 1 pick and 0 tombstones
    studio sends message 2 to ann, with 1 pick and 0 tombstones
    studio picks cake (studio:2)
    studio crashes
    ann goes offline
    message 1 from studio now goes to ben
    message 1 reaches ben
      ben gains veil
    the state is now:
      studio (crashed): cake, veil
      ann (offline): no favorites
      ben: veil
      message 2 is in flight from studio to ann
    """
}

test "a message can be redirected again and again" {
  script = """
    devices studio ann ben cy
    pick ann rings
    send ann ben
    redirect 1 ben
    repeat 1
    redirect 1 cy
    offline cy
    repeat 1
    redirect 1 studio
    deliver 1
    show
    """
  expect transcript(script) == """
    ann picks rings (ann:1)
    ann sends message 1 to ben, with 1 pick and 0 tombstones
    message 1 from ann now goes to ben
    a copy of message 1 reaches ben
      ben gains rings
    message 1 from ann now goes to cy
    cy goes offline
    a copy of message 1 is lost, since cy is away
    message 1 from ann now goes to studio
    message 1 reaches studio
      studio gains rings
    the state is now:
      studio: rings
      ann: rings
      ben: rings
      cy (offline): no favorites
    """
}

test "a redirected message brings its tombstones" {
  script = """
    devices studio ann ben
    pick ann veil
    settle
    unpick ann veil
    send ann studio
    redirect 1 ben
    deliver 1
    show
    """
  expect transcript(script) == """
    ann picks veil (ann:1)
    the reachable devices catch up
      studio gains veil
      ben gains veil
    ann unpicks veil (ann:2)
    ann sends message 1 to studio, with 0 picks and 1 tombstone
    message 1 from ann now goes to ben
    message 1 reaches ben
      ben loses veil
      ben stores tombstone ann:2
    the state is now:
      studio: veil
      ann: no favorites
        tombstone ann:2 for veil waits for studio, ben
      ben: no favorites
        tombstone ann:2 for veil waits for studio
    """
}

test "only a new recipient that has heard of its sender's retirement refuses a message" {
  script = """
    devices studio ann tablet
    pick tablet veil
    send tablet ann
    retire tablet
    redirect 1 studio
    repeat 1
    redirect 1 ann
    deliver 1
    """
  expect transcript(script) == """
    tablet picks veil (tablet:1)
    tablet sends message 1 to ann, with 1 pick and 0 tombstones
    studio retires tablet
    message 1 from tablet now goes to studio
    a copy of message 1 is refused, since tablet is retired
    message 1 from tablet now goes to ann
    message 1 reaches ann
      ann gains veil
    """
}

test "a redirected message brings what its first recipient had, as it was when it was sent" {
  script = """
    devices studio phone ben
    pick ben veil
    sync ben phone
    pick ben cake
    send ben phone
    unpick ben veil
    pick ben rings
    retire phone
    enroll tablet
    sync ben studio
    redirect 1 tablet
    deliver 1
    settle
    """
  told = transcript(script).lines()
  expect told.has("ben sends message 1 to phone, with 1 pick and 0 tombstones")
  expect told.last_items(9) == [
    "message 1 from ben now goes to tablet",
    "message 1 reaches tablet",
    "  tablet gains cake",
    "  tablet gains veil",
    "the reachable devices catch up",
    "  studio discards tombstone ben:3",
    "  ben discards tombstone ben:3",
    "  tablet gains rings",
    "  tablet loses veil",
  ]
}

test "a redirected message brings the removals that its first recipient had" {
  script = """
    devices studio ann ben
    pick ann veil
    settle
    unpick ann veil
    sync ann studio
    send ann studio
    redirect 1 ben
    deliver 1
    settle
    show
    """
  expect transcript(script).lines().last_items(11) == [
    "ann sends message 1 to studio, with 0 picks and 0 tombstones",
    "message 1 from ann now goes to ben",
    "message 1 reaches ben",
    "  ben loses veil",
    "the reachable devices catch up",
    "  studio discards tombstone ann:2",
    "  ann discards tombstone ann:2",
    "the state is now:",
    "  studio: no favorites",
    "  ann: no favorites",
    "  ben: no favorites",
  ]
}

test "an old message that is redirected to a newcomer brings nothing back" {
  script = """
    devices studio ann ben
    pick ann veil
    send ann ben
    unpick ann veil
    settle
    enroll cy
    redirect 1 cy
    deliver 1
    """
  expect transcript(script).lines().last_items(2)
    == ["message 1 reaches cy", "  cy ignores pick ann:1 of veil, which was removed"]
}

test "a redirect offers a newcomer none of the picks that all the others had acknowledged" {
  script = """
    devices studio ann
    pick ann veil
    settle
    pick ann cake
    send ann studio
    unpick ann veil
    unpick ann cake
    settle
    enroll cy
    redirect 1 cy
    deliver 1
    show
    """
  expect transcript(script) == """
    ann picks veil (ann:1)
    the reachable devices catch up
      studio gains veil
    ann picks cake (ann:2)
    ann sends message 1 to studio, with 1 pick and 0 tombstones
    ann unpicks veil (ann:3)
    ann unpicks cake (ann:4)
    the reachable devices catch up
      studio loses veil
      ann discards tombstone ann:3
      ann discards tombstone ann:4
    studio enrolls cy
    message 1 from ann now goes to cy
    message 1 reaches cy
      cy ignores pick ann:2 of cake, which was removed
    the state is now:
      studio: no favorites
      ann: no favorites
      cy: no favorites
    """
}
