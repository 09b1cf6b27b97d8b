// The sync rules that each device follows. Nothing here knows about the simulated network.
import ./version { DeviceId, Tag, Version }

pub type Photo = Text

// The record of one removal. It names the picks that its device held at the time, so it can't
// touch a pick that was made elsewhere meanwhile.
pub data Tombstone { photo: Photo, tags: Set<Tag> }

// A message stands alone, so it can be lost, repeated or overtaken by a later one.
pub data Message {
  from: DeviceId,
  to: DeviceId,
  seen: Version,
  picks: Map<Tag, Photo>,
  tombstones: Map<Tag, Tombstone>,
}

pub type Device {
  pub readonly id: DeviceId,

  // Every pick and removal that this device has heard of, including those it no longer stores.
  pub readonly seen: Version,

  // The picks that haven't been removed. A photo is a favorite while it has at least one.
  pub readonly picks: Map<Tag, Photo>,

  // Each is under the tag of its removal.
  pub readonly tombstones: Map<Tag, Tombstone>,
}

pub fn Device.new(id: DeviceId) -> Device {
  Device { id, seen: Version.new(), picks: Map(), tombstones: Map() }
}

// In order of name.
pub fn Device.favorites(self) -> List<Photo> { Set.of(@picks.values()).into_list().sorted() }

// Picking a photo that is a favorite already still makes a new tag. That tag is what survives if
// someone else is removing the photo at the same time.
pub fn Device.pick(edit self, photo: Str) -> Tag {
  tag = @seen.add_next(@id)
  @picks[tag] = photo
  tag
}

// Returns the tombstone's tag, or none if the photo isn't a favorite here.
pub fn Device.unpick(edit self, photo: Str) -> Tag? {
  tags = @tags_of(photo)
  if tags.is_empty() { return none }

  removal = @seen.add_next(@id)
  @picks.retain((tag, _) => not tags.has(tag))
  @tombstones[removal] = Tombstone { photo, tags }
  removal
}

pub fn Device.message_for(self, peer: DeviceId) -> Message {
  Message { from: @id, to: peer, seen: @seen, picks: @picks, tombstones: @tombstones }
}

// Only takes the changes that this device has never seen. A pick that it has seen and no longer
// holds was removed, so an old message can't bring it back, with or without its tombstone.
pub fn Device.receive(edit self, message: Message) {
  require message.to == @id

  for tag, photo in message.picks {
    if not @seen.has(tag) { @picks[tag] = photo }
  }

  for removal, tombstone in message.tombstones {
    if @seen.has(removal) { continue }
    for tag in tombstone.tags { @picks.swap_remove(tag) }
    @tombstones[removal] = tombstone
  }

  @seen.add_all(message.seen)
}

fn Device.tags_of(self, photo: Str) -> Set<Tag> {
  var tags = Set<Tag>()
  for tag, picked in @picks {
    if picked == photo { tags.add(tag) }
  }

  tags
}
