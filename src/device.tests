test "a photo is listed once, however often it was picked" {
  var ann = Device.new(0)
  first = ann.pick("veil")
  _ = ann.pick("cake")
  expect ann.pick("veil") != first
  expect ann.favorites() == ["cake", "veil"]
}

test "a tombstone names the photo's tags and no others" {
  var ann = Device.new(0)
  first = ann.pick("veil")
  _ = ann.pick("cake")
  second = ann.pick("veil")
  removal = ann.unpick("veil") else panic("veil was a favorite")
  expect ann.tombstones[removal] == Tombstone { photo: "veil", tags: Set.of([first, second]) }
  expect ann.favorites() == ["cake"]
}

test "unpicking a photo that isn't a favorite changes nothing" {
  var ann = Device.new(0)
  expect ann.unpick("veil") is none
  expect ann == Device.new(0)
}

test "a removed photo can be picked again, under a new tag" {
  var ann = Device.new(0)
  first = ann.pick("veil")
  _ = ann.unpick("veil")
  expect ann.pick("veil") != first
  expect ann.favorites() == ["veil"]
}
