// Tags name changes, and a Version says which changes a device has seen.

// A device's position in the order of enrollment.
pub type DeviceId = Size

// The photographer's device, which enrolls and retires the others.
pub const studio_id: DeviceId = 0

pub type ChangeNumber = Size where it >= 1

// Names a pick or a removal. Each device numbers its own changes from 1, so it needs nobody's help
// to make a tag that is unique.
pub data Tag { device: DeviceId, number: ChangeNumber }

// A set of tags, kept as a version vector. A device always learns of another's changes from the
// first one on, with no gaps, so one count for each device describes all that it has ever seen.
pub type Version { counts: List<Size> = [] }

pub fn Version.new() -> Version {
  claim every tag: Tag { not result.has(tag) }

  Version {}
}

// How many of that device's changes are in the set.
pub fn Version.count(self, device: DeviceId) -> Size { @counts.get(device) else 0 }

pub fn Version.has(self, tag: Tag) -> Bool { tag.number <= @count(tag.device) }

// Adds that device's next tag, and returns it.
pub fn Version.add_next(edit self, device: DeviceId) -> Tag {
  claim result.device == device and not (old self).has(result)
  claim every tag: Tag { @has(tag) == ((old self).has(tag) or tag == result) }

  @counts.grow_to(device + 1, 0)
  @counts[device] += 1
  Tag { device, number: @counts[device] }
}

pub fn Version.add_all(edit self, other: Version) {
  claim every tag: Tag { @has(tag) == ((old self).has(tag) or other.has(tag)) }

  @counts.grow_to(other.counts.size, 0)
  for device, count in other.counts { @counts[device] = max(@counts[device], count) }
}

pub fn Version.keep_only(edit self, other: Version) {
  claim every tag: Tag { @has(tag) == ((old self).has(tag) and other.has(tag)) }

  @counts.truncate(other.counts.size)
  for device, edit count in @counts { count = min(count, other.counts[device]) }
}
