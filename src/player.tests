fn transcript(script: Str) -> Text {
  var player = Player.new(), lines = List<Text>()
  for line in script.lines() { lines.append(player.play(line)) }
  lines.join("\n")
}

test "an old message is ignored after its tombstone is gone" {
  script = """
    # Blank lines and comments are skipped.

    devices ann ben
    pick ann veil
    send ann ben
    repeat 1
    unpick ben veil
    sync ann ben
    deliver 1
    show
    """
  expect transcript(script) == """
    ann picks veil (ann:1)
    ann sends message 1 to ben, with 1 pick and 0 tombstones
    a copy of message 1 reaches ben
      ben gains veil
    ben unpicks veil (ben:1)
    ann and ben sync
      ann loses veil
      ben discards tombstone ben:1
    message 1 reaches ben
      ben ignores pick ann:1 of veil, which was removed
    the state is now:
      ann: no favorites
      ben: no favorites
    """
}

test "faults are told as they happen" {
  script = """
    devices ann ben
    unpick ann veil
    pick ann veil
    send ann ben
    send ann ben
    offline ben
    repeat 1
    online ben
    crash ben
    deliver 1
    restart ben
    lose 2
    settle
    """
  expect transcript(script) == """
    ann has no pick of veil to remove
    ann picks veil (ann:1)
    ann sends message 1 to ben, with 1 pick and 0 tombstones
    ann sends message 2 to ben, with 1 pick and 0 tombstones
    ben goes offline
    a copy of message 1 is lost, since ben is away
    ben comes online
    ben crashes
    message 1 is lost, since ben is away
    ben restarts
    message 2 is lost
    the reachable devices catch up
      ben gains veil
    """
}

test "a step that can't happen is a mistake in the script" {
  (steps, message) = each(
    ("crash ann\npick ann veil", "ann has crashed, and hasn't restarted"),
    ("offline ben\nsync ann ben", "ben is offline"),
    ("crash ann\nenroll cy", "ann has crashed, and hasn't restarted"),
    ("offline ann\nenroll cy", "ann is offline"),
    ("enroll cy\nenroll cy", "the name cy has been used already"),
    ("enroll cy\nretire cy\nenroll cy", "the name cy has been used already"),
    ("retire ann", "ann is the studio, which can't be retired"),
    ("retire zoe", "zoe isn't enrolled"),
    ("retire ben\nretire ben", "ben is retired already"),
    ("crash ann\nretire ben", "ann has crashed, and hasn't restarted"),
    ("retire ben\nsend ann ben", "ann has heard that ben is retired"),
    ("retire ben\nsync ann ben", "ann has heard that ben is retired"),
    ("retire ben\nsync ben ann", "ann has heard that ben is retired"),
    ("retire ben\nenroll cy\nsend cy ben", "cy has heard that ben is retired"),
    ("send ann ann", "a device can't send to itself"),
    ("send ann ben\ndeliver 1\ndeliver 1", "message 1 isn't in flight"),
    ("redirect 1 ben", "message 1 isn't in flight"),
    ("send ann ben\nredirect 1 zoe", "zoe isn't enrolled"),
    ("send ann ben\nretire ben\nredirect 1 ben", "ben is retired"),
    ("enroll cy\nsend ben ann\nretire cy\nredirect 1 cy", "cy is retired"),
  )
  expect transcript("devices ann ben\n{steps}") fails Mistake { message }
}

test "a newcomer starts with the studio's picks and tombstones" {
  script = """
    devices studio ann ben
    pick ann veil
    pick ann cake
    settle
    unpick ann cake
    sync ann studio
    enroll cy
    unpick studio veil
    show
    settle
    show
    """
  expect transcript(script) == """
    ann picks veil (ann:1)
    ann picks cake (ann:2)
    the reachable devices catch up
      studio gains cake
      studio gains veil
      ben gains cake
      ben gains veil
    ann unpicks cake (ann:3)
    ann and studio sync
      studio loses cake
      studio stores tombstone ann:3
    studio enrolls cy
      cy gains veil
      cy stores tombstone ann:3
    studio unpicks veil (studio:1)
    the state is now:
      studio: no favorites
        tombstone ann:3 for cake waits for ben
        tombstone studio:1 for veil waits for ann, ben, cy
      ann: veil
        tombstone ann:3 for cake waits for ben
      ben: cake, veil
      cy: veil
        tombstone ann:3 for cake waits for ben
    the reachable devices catch up
      studio discards tombstone ann:3
      studio discards tombstone studio:1
      ann hears that cy is enrolled
      ann loses veil
      ann discards tombstone ann:3
      ben hears that cy is enrolled
      ben loses cake
      ben loses veil
      cy loses veil
      cy discards tombstone ann:3
    the state is now:
      studio: no favorites
      ann: no favorites
      ben: no favorites
      cy: no favorites
    """
}

test "a tombstone waits for a newcomer that its maker hadn't heard of" {
  script = """
    devices studio ann
    pick ann veil
    settle
    enroll cy
    offline cy
    unpick ann veil
    show
    sync ann studio
    show
    online cy
    send ann cy
    deliver 1
    settle
    show
    """
  expect transcript(script) == """
    ann picks veil (ann:1)
    the reachable devices catch up
      studio gains veil
    studio enrolls cy
      cy gains veil
    cy goes offline
    ann unpicks veil (ann:2)
    the state is now:
      studio: veil
      ann: no favorites
        tombstone ann:2 for veil waits for studio
      cy (offline): veil
    ann and studio sync
      ann hears that cy is enrolled
      studio loses veil
      studio stores tombstone ann:2
    the state is now:
      studio: no favorites
        tombstone ann:2 for veil waits for cy
      ann: no favorites
        tombstone ann:2 for veil waits for cy
      cy (offline): veil
    cy comes online
    ann sends message 1 to cy, with 0 picks and 1 tombstone
    message 1 reaches cy
      cy loses veil
    the reachable devices catch up
      studio discards tombstone ann:2
      ann discards tombstone ann:2
    the state is now:
      studio: no favorites
      ann: no favorites
      cy: no favorites
    """
}

test "an old message brings nothing back on a newcomer" {
  script = """
    devices studio ann
    pick ann veil
    pick ann cake
    enroll cy
    send ann cy
    settle
    unpick ann cake
    settle
    unpick ann veil
    pick cy veil
    settle
    deliver 1
    show
    """
  expect transcript(script) == """
    ann picks veil (ann:1)
    ann picks cake (ann:2)
    studio enrolls cy
    ann sends message 1 to cy, with 2 picks and 0 tombstones
    the reachable devices catch up
      studio gains cake
      studio gains veil
      ann hears that cy is enrolled
      cy gains cake
      cy gains veil
    ann unpicks cake (ann:3)
    the reachable devices catch up
      studio loses cake
      ann discards tombstone ann:3
      cy loses cake
    ann unpicks veil (ann:4)
    cy picks veil (cy:1)
    the reachable devices catch up
      ann gains veil
      ann discards tombstone ann:4
    message 1 reaches cy
      cy ignores pick ann:1 of veil, which was removed
      cy ignores pick ann:2 of cake, which was removed
    the state is now:
      studio: veil
      ann: veil
      cy: veil
    """
}

test "news is passed on in order, and a retired device holds no tombstone up" {
  script = """
    devices studio ann ben tablet
    pick ann veil
    settle
    offline tablet
    unpick ann veil
    settle
    offline studio
    retire tablet
    online studio
    enroll phone
    sync studio ann
    crash ann
    restart ann
    show
    send ann ben
    repeat 1
    deliver 1
    show
    """
  expect transcript(script) == """
    ann picks veil (ann:1)
    the reachable devices catch up
      studio gains veil
      ben gains veil
      tablet gains veil
    tablet goes offline
    ann unpicks veil (ann:2)
    the reachable devices catch up
      studio loses veil
      studio stores tombstone ann:2
      ben loses veil
      ben stores tombstone ann:2
    studio goes offline
    studio retires tablet
      studio discards tombstone ann:2
    studio comes online
    studio enrolls phone
    studio and ann sync
      ann hears that tablet is retired
      ann hears that phone is enrolled
      ann discards tombstone ann:2
    ann crashes
    ann restarts
    the state is now:
      studio: no favorites
      ann: no favorites
      ben: no favorites
        tombstone ann:2 for veil waits for tablet
      tablet (offline) (retired): veil
      phone: no favorites
    ann sends message 1 to ben, with 0 picks and 0 tombstones
    a copy of message 1 reaches ben
      ben hears that tablet is retired
      ben hears that phone is enrolled
      ben discards tombstone ann:2
    message 1 reaches ben
    the state is now:
      studio: no favorites
      ann: no favorites
      ben: no favorites
      tablet (offline) (retired): veil
      phone: no favorites
    """
}

test "a retired device is only refused by those that have heard" {
  script = """
    devices studio ann tablet
    pick tablet veil
    send tablet ann
    settle
    unpick ann veil
    pick tablet cake
    send tablet studio
    retire tablet
    repeat 2
    deliver 1
    deliver 2
    pick tablet rings
    send tablet ann
    deliver 3
    settle
    unpick tablet rings
    send tablet ann
    crash ann
    repeat 4
    restart ann
    deliver 4
    settle
    show
    """
  expect transcript(script) == """
    tablet picks veil (tablet:1)
    tablet sends message 1 to ann, with 1 pick and 0 tombstones
    the reachable devices catch up
      studio gains veil
      ann gains veil
    ann unpicks veil (ann:1)
    tablet picks cake (tablet:2)
    tablet sends message 2 to studio, with 1 pick and 0 tombstones
    studio retires tablet
    a copy of message 2 is refused, since tablet is retired
    message 1 reaches ann
      ann ignores pick tablet:1 of veil, which was removed
    message 2 is refused, since tablet is retired
    tablet picks rings (tablet:3)
    tablet sends message 3 to ann, with 2 picks and 0 tombstones
    message 3 reaches ann
      ann gains cake
      ann gains rings
    the reachable devices catch up
      studio gains cake
      studio gains rings
      studio loses veil
      ann hears that tablet is retired
      ann discards tombstone ann:1
    tablet unpicks rings (tablet:4)
    tablet sends message 4 to ann, with 1 pick and 1 tombstone
    ann crashes
    a copy of message 4 is lost, since ann is away
    ann restarts
    message 4 is refused, since tablet is retired
    the reachable devices catch up
    the state is now:
      studio: cake, rings
      ann: cake, rings
      tablet (retired): cake, veil
        tombstone tablet:4 for rings waits for studio, ann
    """
}

test "a retired device's pick stops counting when all that it reached are retired too" {
  script = """
    devices studio phone tablet
    retire tablet
    pick tablet veil
    sync tablet phone
    retire phone
    crash phone
    offline phone
    settle
    show
    """
  expect transcript(script).lines().last_items(4) == [
    "the state is now:",
    "  studio: no favorites",
    "  phone (crashed) (offline) (retired): veil",
    "  tablet (retired): veil",
  ]
}

test "what the recipient had acknowledged is neither counted as sent, nor told as ignored" {
  script = """
    devices studio ann ben
    pick ann veil
    pick ann cake
    unpick ann cake
    sync ann ben
    send ann ben
    unpick ben veil
    deliver 1
    """
  expect transcript(script).lines().last_items(3) == [
    "ann sends message 1 to ben, with 0 picks and 0 tombstones",
    "ben unpicks veil (ben:1)",
    "message 1 reaches ben",
  ]
}

test "a message to a retired phone can go to a newcomer that its sender hasn't heard of" {
  script = """
    devices studio phone ben
    pick ben veil
    pick ben cake
    send ben phone
    offline ben
    retire phone
    enroll tablet
    redirect 1 tablet
    show
    deliver 1
    show
    """
  expect transcript(script) == """
    ben picks veil (ben:1)
    ben picks cake (ben:2)
    ben sends message 1 to phone, with 2 picks and 0 tombstones
    ben goes offline
    studio retires phone
    studio enrolls tablet
    message 1 from ben now goes to tablet
    the state is now:
      studio: no favorites
      phone (retired): no favorites
      ben (offline): cake, veil
      tablet: no favorites
      message 1 is in flight from ben to tablet
    message 1 reaches tablet
      tablet gains cake
      tablet gains veil
    the state is now:
      studio: no favorites
      phone (retired): no favorites
      ben (offline): cake, veil
      tablet: cake, veil
    """
}

test "a redirect needs nobody there, moves one message, and brings no later pick" {
  script = """
    devices studio ann ben
    pick studio veil
    send studio ann
    send studio ann
    pick studio cake
    crash studio
    offline ann
    redirect 1 ben
    deliver 1
    show
    """
  expect transcript(script) == """
    studio picks veil (studio:1)
    studio sends message 1 to ann, with 1 pick and 0 tombstones
    studio sends message 2 to ann, with 1 pick and 0 tombstones
    studio picks cake (studio:2)
    studio crashes
    ann goes offline
    message 1 from studio now goes to ben
    message 1 reaches ben
      ben gains veil
    the state is now:
      studio (crashed): cake, veil
      ann (offline): no favorites
      ben: veil
      message 2 is in flight from studio to ann
    """
}

test "a message can be redirected again and again" {
  script = """
    devices studio ann ben cy
    pick ann rings
    send ann ben
    redirect 1 ben
    repeat 1
    redirect 1 cy
    offline cy
    repeat 1
    redirect 1 studio
    deliver 1
    show
    """
  expect transcript(script) == """
    ann picks rings (ann:1)
    ann sends message 1 to ben, with 1 pick and 0 tombstones
    message 1 from ann now goes to ben
    a copy of message 1 reaches ben
      ben gains rings
    message 1 from ann now goes to cy
    cy goes offline
    a copy of message 1 is lost, since cy is away
    message 1 from ann now goes to studio
    message 1 reaches studio
      studio gains rings
    the state is now:
      studio: rings
      ann: rings
      ben: rings
      cy (offline): no favorites
    """
}

test "a redirected message brings its tombstones" {
  script = """
    devices studio ann ben
    pick ann veil
    settle
    unpick ann veil
    send ann studio
    redirect 1 ben
    deliver 1
    show
    """
  expect transcript(script) == """
    ann picks veil (ann:1)
    the reachable devices catch up
      studio gains veil
      ben gains veil
    ann unpicks veil (ann:2)
    ann sends message 1 to studio, with 0 picks and 1 tombstone
    message 1 from ann now goes to ben
    message 1 reaches ben
      ben loses veil
      ben stores tombstone ann:2
    the state is now:
      studio: veil
      ann: no favorites
        tombstone ann:2 for veil waits for studio, ben
      ben: no favorites
        tombstone ann:2 for veil waits for studio
    """
}

test "only a new recipient that has heard of its sender's retirement refuses a message" {
  script = """
    devices studio ann tablet
    pick tablet veil
    send tablet ann
    retire tablet
    redirect 1 studio
    repeat 1
    redirect 1 ann
    deliver 1
    """
  expect transcript(script) == """
    tablet picks veil (tablet:1)
    tablet sends message 1 to ann, with 1 pick and 0 tombstones
    studio retires tablet
    message 1 from tablet now goes to studio
    a copy of message 1 is refused, since tablet is retired
    message 1 from tablet now goes to ann
    message 1 reaches ann
      ann gains veil
    """
}

test "a redirected message brings what its first recipient had, as it was when it was sent" {
  script = """
    devices studio phone ben
    pick ben veil
    sync ben phone
    pick ben cake
    send ben phone
    unpick ben veil
    pick ben rings
    retire phone
    enroll tablet
    sync ben studio
    redirect 1 tablet
    deliver 1
    settle
    """
  told = transcript(script).lines()
  expect told.has("ben sends message 1 to phone, with 1 pick and 0 tombstones")
  expect told.last_items(9) == [
    "message 1 from ben now goes to tablet",
    "message 1 reaches tablet",
    "  tablet gains cake",
    "  tablet gains veil",
    "the reachable devices catch up",
    "  studio discards tombstone ben:3",
    "  ben discards tombstone ben:3",
    "  tablet gains rings",
    "  tablet loses veil",
  ]
}

test "a redirected message brings the removals that its first recipient had" {
  script = """
    devices studio ann ben
    pick ann veil
    settle
    unpick ann veil
    sync ann studio
    send ann studio
    redirect 1 ben
    deliver 1
    settle
    show
    """
  expect transcript(script).lines().last_items(11) == [
    "ann sends message 1 to studio, with 0 picks and 0 tombstones",
    "message 1 from ann now goes to ben",
    "message 1 reaches ben",
    "  ben loses veil",
    "the reachable devices catch up",
    "  studio discards tombstone ann:2",
    "  ann discards tombstone ann:2",
    "the state is now:",
    "  studio: no favorites",
    "  ann: no favorites",
    "  ben: no favorites",
  ]
}

test "an old message that is redirected to a newcomer brings nothing back" {
  script = """
    devices studio ann ben
    pick ann veil
    send ann ben
    unpick ann veil
    settle
    enroll cy
    redirect 1 cy
    deliver 1
    """
  expect transcript(script).lines().last_items(2)
    == ["message 1 reaches cy", "  cy ignores pick ann:1 of veil, which was removed"]
}

test "a number can be part of a photo's name, or of a comment" {
  script = """
    devices studio ann
    #1 the first evening
    pick ann IMG#12
    pick ann IMG#13 # 13 is #1 so far
    pick ann veil #best
    unpick ann IMG#12 #
    send ann studio #1
    deliver 1
    """
  expect transcript(script) == """
    ann picks IMG#12 (ann:1)
    ann picks IMG#13 (ann:2)
    ann picks veil (ann:3)
    ann unpicks IMG#12 (ann:4)
    ann sends message 1 to studio, with 2 picks and 1 tombstone
    message 1 reaches studio
      studio gains IMG#13
      studio gains veil
    """
}

type Blank = space | tab | several

fn Blank.text(self) -> Str {
  match self {
    :space => " "
    :tab => "\t"
    :several => " \t  "
  }
}

// Made of what a name, a number or a comment can be made of, and of digits from other scripts.
type Piece = Int where 0 <= it < 10
const pieces: List<Text> = ["#", "#", "#", "0", "7", "9", "/", ":", "IMG", "٣"]

fn word_of(first: Piece, rest: [Piece]) -> Text {
  pieces[first] + rest.map(at => pieces[at]).join("")
}

test "a pick or a removal is of the whole name that was typed, or is refused" (
  name: List<Piece>,
  next: (Piece, List<Piece>),
  blank: Blank,
) {
  verb = each("pick", "unpick")
  photo = "a{word_of(8, name)}"
  word = word_of(next.0, next.1)
  var player = Player.new()
  for line in ["devices ann", "pick ann {photo}"] { _ = player.play(line) }

  line = [verb, "ann", photo, word, each("", "#1", "# more")].join(blank.text())
  if any digit in 0..10 { word.starts_with("#{digit}") } {
    expect player.play(line) fails Mistake {
      message: "a photo's name is one word, so {word} can't follow {photo}",
    }
  } else if word.starts_with("#") {
    expect player.play(line) == ["ann {verb}s {photo} (ann:2)"]
  } else {
    expect player.play(line) fails Mistake { message: "expected {verb} DEVICE PHOTO" }
  }
}

test "ignored picks are told in the sender's order, where the last took a removed one's place" {
  script = """
    devices studio ann ben
    pick ann arch
    pick ann bride
    pick ann cake
    pick ann dance
    unpick ann arch
    send ann ben
    unpick ann cake
    unpick ann bride
    unpick ann dance
    sync ann ben
    deliver 1
    """
  expect transcript(script) == """
    ann picks arch (ann:1)
    ann picks bride (ann:2)
    ann picks cake (ann:3)
    ann picks dance (ann:4)
    ann unpicks arch (ann:5)
    ann sends message 1 to ben, with 3 picks and 1 tombstone
    ann unpicks cake (ann:6)
    ann unpicks bride (ann:7)
    ann unpicks dance (ann:8)
    ann and ben sync
      ben stores tombstone ann:5
      ben stores tombstone ann:6
      ben stores tombstone ann:7
      ben stores tombstone ann:8
    message 1 reaches ben
      ben ignores pick ann:4 of dance, which was removed
      ben ignores pick ann:2 of bride, which was removed
      ben ignores pick ann:3 of cake, which was removed
    """
}

test "a redirect offers a newcomer none of the picks that all the others had acknowledged" {
  script = """
    devices studio ann
    pick ann veil
    settle
    pick ann cake
    send ann studio
    unpick ann veil
    unpick ann cake
    settle
    enroll cy
    redirect 1 cy
    deliver 1
    show
    """
  expect transcript(script) == """
    ann picks veil (ann:1)
    the reachable devices catch up
      studio gains veil
    ann picks cake (ann:2)
    ann sends message 1 to studio, with 1 pick and 0 tombstones
    ann unpicks veil (ann:3)
    ann unpicks cake (ann:4)
    the reachable devices catch up
      studio loses veil
      ann discards tombstone ann:3
      ann discards tombstone ann:4
    studio enrolls cy
    message 1 from ann now goes to cy
    message 1 reaches cy
      cy ignores pick ann:2 of cake, which was removed
    the state is now:
      studio: no favorites
      ann: no favorites
      cy: no favorites
    """
}

// A page holds 32 of a device's tags (tag_map.stet), so cake ends Ann's first and rings begins her
// next.
test "messages count and bring the right picks on both sides of a page's edge" {
  veils = "pick ann veil\n".repeat(31)
  veils_told = List.filled_by(31, at => "ann picks veil (ann:{at + 1})\n").join("")
  rest = """
    settle
    pick ann cake
    pick ann rings
    sync ann studio
    unpick ann cake
    pick ann veil
    send ann studio
    send ann ben
    deliver 2
    deliver 1
    unpick ben veil
    settle
    show
    """
  rest_told = """
    the reachable devices catch up
      studio gains veil
      ben gains veil
    ann picks cake (ann:32)
    ann picks rings (ann:33)
    ann and studio sync
      studio gains cake
      studio gains rings
    ann unpicks cake (ann:34)
    ann picks veil (ann:35)
    ann sends message 1 to studio, with 1 pick and 1 tombstone
    ann sends message 2 to ben, with 2 picks and 1 tombstone
    message 2 reaches ben
      ben gains rings
      ben stores tombstone ann:34
    message 1 reaches studio
      studio loses cake
      studio stores tombstone ann:34
    ben unpicks veil (ben:1)
    the reachable devices catch up
      studio loses veil
      studio discards tombstone ann:34
      ann loses veil
      ann discards tombstone ann:34
      ben discards tombstone ann:34
      ben discards tombstone ben:1
    the state is now:
      studio: rings
      ann: rings
      ben: rings
    """
  expect transcript("devices studio ann ben\n{veils}{rest}") == veils_told + rest_told
}
