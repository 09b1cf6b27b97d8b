// What `play` tells when a newcomer joins partway through.
import ./playing { transcript }

test "a newcomer starts with the studio's picks and tombstones" {
  script = """
    devices studio ann ben
    pick ann veil
    pick ann cake
    settle
    unpick ann cake
    sync ann studio
    enroll cy
    unpick studio veil
    show
    settle
    show
    """
  expect transcript(script) == """
    ann picks veil (ann:1)
    ann picks cake (ann:2)
    the reachable devices catch up
      studio gains cake
      studio gains veil
      ben gains cake
      ben gains veil
    ann unpicks cake (ann:3)
    ann and studio sync
      studio loses cake
      studio stores tombstone ann:3
    studio enrolls cy
      cy gains veil
      cy stores tombstone ann:3
    studio unpicks veil (studio:1)
    the state is now:
      studio: no favorites
        tombstone ann:3 for cake waits for ben
        tombstone studio:1 for veil waits for ann, ben, cy
      ann: veil
        tombstone ann:3 for cake waits for ben
      ben: cake, veil
      cy: veil
        tombstone ann:3 for cake waits for ben
    the reachable devices catch up
      studio discards tombstone ann:3
      studio discards tombstone studio:1
      ann hears that cy is enrolled
      ann loses veil
      ann discards tombstone ann:3
      ben hears that cy is enrolled
      ben loses cake
      ben loses veil
      cy loses veil
      cy discards tombstone ann:3
    the state is now:
      studio: no favorites
      ann: no favorites
      ben: no favorites
      cy: no favorites
    """
}

test "a tombstone waits for a newcomer that its maker hadn't heard of" {
  script = """
    devices studio ann
    pick ann veil
    settle
    enroll cy
    offline cy
    unpick ann veil
    show
    sync ann studio
    show
    online cy
    send ann cy
    deliver 1
    settle
    show
    """
  expect transcript(script) == """
    ann picks veil (ann:1)
    the reachable devices catch up
      studio gains veil
    studio enrolls cy
      cy gains veil
    cy goes offline
    ann unpicks veil (ann:2)
    the state is now:
      studio: veil
      ann: no favorites
        tombstone ann:2 for veil waits for studio
      cy (offline): veil
    ann and studio sync
      ann hears that cy is enrolled
      studio loses veil
      studio stores tombstone ann:2
    the state is now:
      studio: no favorites
        tombstone ann:2 for veil waits for cy
      ann: no favorites
        tombstone ann:2 for veil waits for cy
      cy (offline): veil
    cy comes online
    ann sends message 1 to cy, with 0 picks and 1 tombstone
    message 1 reaches cy
      cy loses veil
    the reachable devices catch up
      studio discards tombstone ann:2
      ann discards tombstone ann:2
    the state is now:
      studio: no favorites
      ann: no favorites
      cy: no favorites
    """
}

test "an old message brings nothing back on a newcomer" {
  script = """
    devices studio ann
    pick ann veil
    pick ann cake
    enroll cy
    send ann cy
    settle
    unpick ann cake
    settle
    unpick ann veil
    pick cy veil
    settle
    deliver 1
    show
    """
  expect transcript(script) == """
    ann picks veil (ann:1)
    ann picks cake (ann:2)
    studio enrolls cy
    ann sends message 1 to cy, with 2 picks and 0 tombstones
    the reachable devices catch up
      studio gains cake
      studio gains veil
      ann hears that cy is enrolled
      cy gains cake
      cy gains veil
    ann unpicks cake (ann:3)
    the reachable devices catch up
      studio loses cake
      ann discards tombstone ann:3
      cy loses cake
    ann unpicks veil (ann:4)
    cy picks veil (cy:1)
    the reachable devices catch up
      ann gains veil
      ann discards tombstone ann:4
    message 1 reaches cy
      cy ignores pick ann:1 of veil, which was removed
      cy ignores pick ann:2 of cake, which was removed
    the state is now:
      studio: veil
      ann: veil
      cy: veil
    """
}
