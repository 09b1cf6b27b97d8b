fn tell(from: Device, edit to: Device) { to.receive(from.message_for(to.id)) }

test "a photo is listed once, however often it was picked" {
  var ann = Device.new(0, 2)
  first = ann.pick("veil")
  _ = ann.pick("cake")
  expect ann.pick("veil") != first
  expect ann.favorites() == ["cake", "veil"]
}

test "a tombstone names the photo's tags and no others" {
  var ann = Device.new(0, 2)
  first = ann.pick("veil")
  _ = ann.pick("cake")
  second = ann.pick("veil")
  removal = ann.unpick("veil") else panic("veil was a favorite")
  expect ann.ledger.tombstones.get(removal)
    == Tombstone { photo: "veil", tags: Set.of([first, second]) }
  expect ann.favorites() == ["cake"]
}

test "unpicking a photo that isn't a favorite changes nothing" {
  var ann = Device.new(0, 2)
  expect ann.unpick("veil") is none
  expect ann == Device.new(0, 2)
}

test "a removed photo can be picked again, under a new tag" {
  var ann = Device.new(0, 2)
  first = ann.pick("veil")
  _ = ann.unpick("veil")
  expect ann.pick("veil") != first
  expect ann.favorites() == ["veil"]
}

test "a pick beats a simultaneous removal, whichever arrives first" {
  var ann = Device.new(0, 2), ben = Device.new(1, 2)
  _ = ann.pick("veil")
  tell(ann, edit ben)
  _ = ann.unpick("veil")
  _ = ben.pick("veil")
  if each(true, false) { tell(ben, edit ann) }
  tell(ann, edit ben)
  tell(ben, edit ann)
  expect ann.favorites() == ["veil"] and ben.favorites() == ["veil"]
}

test "a removal beats the picks that it has seen" {
  var ann = Device.new(0, 2), ben = Device.new(1, 2)
  _ = ann.pick("veil")
  _ = ben.pick("veil")
  tell(ben, edit ann)
  _ = ann.unpick("veil")
  tell(ann, edit ben)
  expect ben.favorites() == []
}

test "a pick that arrives after its own removal is ignored" {
  var ann = Device.new(0, 2), ben = Device.new(1, 2)
  _ = ann.pick("veil")
  overtaken = ann.message_for(ben.id)
  _ = ann.unpick("veil")
  tell(ann, edit ben)
  ben.receive(overtaken)
  expect ben.favorites() == []
}

test "a repeated message changes nothing" {
  var ann = Device.new(0, 2), ben = Device.new(1, 2)
  _ = ann.pick("veil")
  _ = ann.pick("cake")
  _ = ann.unpick("cake")
  tell(ann, edit ben)
  before = ben
  tell(ann, edit ben)
  expect ben == before
}

// The photos of a message's picks and of its tombstones, less those that its recipient had
// acknowledged.
fn offered(message: Message) -> (List<Photo>, List<Photo>) {
  picks = message.snapshot.picks.beyond(message.acked_by_recipient())
  tombstones = message.snapshot.tombstones.beyond(message.acked_by_recipient())
  (picks.map((_, photo) => photo.value), tombstones.map((_, tombstone) => tombstone.photo))
}

test "a message holds what its recipient has acknowledged, but doesn't offer it" {
  var ann = Device.new(0, 3), ben = Device.new(1, 3), cy = Device.new(2, 3)
  _ = ann.pick("veil")
  _ = ann.pick("cake")
  _ = ann.unpick("cake")
  tell(ann, edit ben)
  tell(ben, edit ann)
  _ = ann.pick("rings")
  expect offered(ann.message_for(ben.id)) == (["rings"], [])
  expect offered(ann.message_for(cy.id)) == (["veil", "rings"], ["cake"])
  expect ann.message_for(ben.id).snapshot == ann.ledger.snapshot()

  if each(true, false) {
    tell(ben, edit cy)
    tell(cy, edit ann)
  } else {
    ann.retire(cy.id)
  }

  message = ann.message_for(ben.id)
  expect message.snapshot.picks.beyond(message.acked_by_all).values() == [Frozen.of("rings")]
  expect message.snapshot.tombstones.is_empty()

  // Not even a newcomer is offered the rest.
  expect offered(Message { ..message, to: 3 }) == (["rings"], [])
}

// Picks are only left out by the page, and a page holds 32 of a device's tags (tag_map.stet).
test "a message leaves out a page of picks once every device has acknowledged it" {
  var ann = Device.new(0, 3), ben = Device.new(1, 3), cy = Device.new(2, 3)
  for _ in 0..32 { _ = ann.pick("veil") }
  tell(ann, edit ben)
  tell(ben, edit ann)
  _ = ann.pick("rings")
  expect ann.message_for(ben.id).snapshot.picks.size == 33

  if each(true, false) {
    tell(ben, edit cy)
    tell(cy, edit ann)
  } else {
    ann.retire(cy.id)
  }

  expect ann.message_for(ben.id).snapshot.picks.to_map().values() == ["rings"]
}

test "a tombstone waits for a device that is away, and acknowledgments are passed on" {
  var studio = Device.new(0, 3), ann = Device.new(1, 3), ben = Device.new(2, 3)
  _ = ann.pick("veil")
  _ = ann.unpick("veil")
  for _ in 0..100 {
    tell(ann, edit studio)
    tell(studio, edit ann)
  }

  expect studio.ledger.tombstones.size == 1 and ann.ledger.tombstones.size == 1

  // Ann and Ben never meet.
  tell(studio, edit ben)
  tell(ben, edit studio)
  tell(studio, edit ann)
  expect [studio, ann, ben].all(device => device.ledger.tombstones.is_empty())
}

test "an old message brings nothing back after the tombstone is gone" {
  var ann = Device.new(0, 2), ben = Device.new(1, 2)
  _ = ann.pick("veil")
  stale = ann.message_for(ben.id)
  _ = ann.unpick("veil")
  tell(ann, edit ben)
  expect ben.ledger.tombstones.is_empty()
  ben.receive(stale)
  expect ben.favorites() == []
}

test "an old tombstone spares a later pick, and isn't stored again" {
  var ann = Device.new(0, 2), ben = Device.new(1, 2)
  _ = ann.pick("veil")
  _ = ann.unpick("veil")
  stale = ann.message_for(ben.id)
  ben.receive(stale)
  _ = ben.pick("veil")
  ben.receive(stale)
  expect ben.favorites() == ["veil"] and ben.ledger.tombstones.is_empty()
}

test "a device that is enrolled alone keeps no tombstones" {
  var ann = Device.new(0, 1)
  _ = ann.pick("veil")
  expect ann.unpick("veil") is not none
  expect ann.ledger.tombstones.is_empty()
}
