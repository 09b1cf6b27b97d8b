type SmallId = DeviceId where it < 4

fn version_after(makers: [SmallId]) -> Version {
  var version = Version.new()
  for maker in makers { _ = version.add_next(maker) }
  version
}

test "each device numbers its own changes from 1" {
  var version = Version.new()
  expect version.add_next(2) == Tag { device: 2, number: 1 }
  expect version.add_next(0) == Tag { device: 0, number: 1 }
  expect version.add_next(2) == Tag { device: 2, number: 2 }
  expect version.has(Tag { device: 2, number: 1 })
  expect not version.has(Tag { device: 2, number: 3 })
  expect not version.has(Tag { device: 1, number: 1 })
  expect not version.has(Tag { device: 9, number: 1 })
}

test "a union has the longer run of each device's changes" (a: List<SmallId>, b: List<SmallId>) {
  var union = version_after(a)
  union.add_all(version_after(b))
  for device in 0..4 {
    expect union.count(device) == max(a.count(id => id == device), b.count(id => id == device))
  }
}

test "an overlap has the shorter run of each device's changes" (
  a: List<SmallId>,
  b: List<SmallId>,
) {
  var overlap = version_after(a)
  overlap.keep_only(version_after(b))
  for device in 0..4 {
    expect overlap.count(device) == min(a.count(id => id == device), b.count(id => id == device))
  }
}
