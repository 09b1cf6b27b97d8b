fn tell(from: Device, edit to: Device) { to.receive(from.message_for(to.id)) }

test "a photo is listed once, however often it was picked" {
  var ann = Device.new(0)
  first = ann.pick("veil")
  _ = ann.pick("cake")
  expect ann.pick("veil") != first
  expect ann.favorites() == ["cake", "veil"]
}

test "a tombstone names the photo's tags and no others" {
  var ann = Device.new(0)
  first = ann.pick("veil")
  _ = ann.pick("cake")
  second = ann.pick("veil")
  removal = ann.unpick("veil") else panic("veil was a favorite")
  expect ann.tombstones[removal] == Tombstone { photo: "veil", tags: Set.of([first, second]) }
  expect ann.favorites() == ["cake"]
}

test "unpicking a photo that isn't a favorite changes nothing" {
  var ann = Device.new(0)
  expect ann.unpick("veil") is none
  expect ann == Device.new(0)
}

test "a removed photo can be picked again, under a new tag" {
  var ann = Device.new(0)
  first = ann.pick("veil")
  _ = ann.unpick("veil")
  expect ann.pick("veil") != first
  expect ann.favorites() == ["veil"]
}

test "a pick beats a simultaneous removal, whichever arrives first" {
  var ann = Device.new(0), ben = Device.new(1)
  _ = ann.pick("veil")
  tell(ann, edit ben)
  _ = ann.unpick("veil")
  _ = ben.pick("veil")
  if each(true, false) { tell(ben, edit ann) }
  tell(ann, edit ben)
  tell(ben, edit ann)
  expect ann.favorites() == ["veil"] and ben.favorites() == ["veil"]
}

test "a removal beats the picks that it has seen" {
  var ann = Device.new(0), ben = Device.new(1)
  _ = ann.pick("veil")
  _ = ben.pick("veil")
  tell(ben, edit ann)
  _ = ann.unpick("veil")
  tell(ann, edit ben)
  expect ben.favorites() == []
}

test "a pick that arrives after its own removal is ignored" {
  var ann = Device.new(0), ben = Device.new(1)
  _ = ann.pick("veil")
  overtaken = ann.message_for(ben.id)
  _ = ann.unpick("veil")
  tell(ann, edit ben)
  ben.receive(overtaken)
  expect ben.favorites() == []
}

test "a repeated message changes nothing" {
  var ann = Device.new(0), ben = Device.new(1)
  _ = ann.pick("veil")
  _ = ann.pick("cake")
  _ = ann.unpick("cake")
  tell(ann, edit ben)
  before = ben
  tell(ann, edit ben)
  expect ben == before
}
