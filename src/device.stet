// The sync rules that each device follows. Nothing here knows about the simulated network.
import ./version { DeviceId, Tag, Version }

pub type Photo = Text

// The record of one removal. It names the picks that its device held at the time, so it can't
// touch a pick that was made elsewhere meanwhile.
pub data Tombstone { photo: Photo, tags: Set<Tag> }

pub data Ledger {
  // Every pick and removal that the device has heard of, including those it no longer stores.
  seen: Version,

  // The picks that haven't been removed. A photo is a favorite while it has at least one.
  picks: Map<Tag, Photo>,

  // Each is under the tag of its removal.
  tombstones: Map<Tag, Tombstone>,
}

// A message stands alone, so it can be lost, repeated or overtaken by a later one.
pub data Message {
  from: DeviceId,
  to: DeviceId,

  // The sender's ledger, less the picks and tombstones that the recipient has acknowledged. Its
  // `seen` is whole, and is the sender's own acknowledgment.
  news: Ledger,

  // Acknowledgments are passed on, so two devices needn't ever meet to get each other's.
  acks: List<Version>,
}

pub type Device {
  pub readonly id: DeviceId,

  // This is on disk. A change to it is saved whole before the device shows it or sends anything, so
  // a crash can't take back a tag or an acknowledgment.
  pub readonly ledger: Ledger,

  // For each enrolled device, the changes that it's known to have seen. This is only in memory.
  pub readonly acks: List<Version>,
}

pub fn Device.new(id: DeviceId, device_count: Size) -> Device {
  require id < device_count

  ledger = Ledger { seen: Version.new(), picks: Map(), tombstones: Map() }
  Device { id, ledger, acks: List.filled(device_count, Version.new()) }
}

// In order of name.
pub fn Device.favorites(self) -> List<Photo> { Set.of(@ledger.picks.values()).into_list().sorted() }

// Picking a photo that is a favorite already still makes a new tag. That tag is what survives if
// someone else is removing the photo at the same time.
pub fn Device.pick(edit self, photo: Str) -> Tag {
  tag = @ledger.seen.add_next(@id)
  @ledger.picks[tag] = photo
  tag
}

// Returns the tombstone's tag, or none if the photo isn't a favorite here.
pub fn Device.unpick(edit self, photo: Str) -> Tag? {
  tags = @ledger.tags_of(photo)
  if tags.is_empty() { return none }

  removal = @ledger.seen.add_next(@id)
  @ledger.bury(removal, Tombstone { photo, tags })
  @discard_tombstones()  // A device that is enrolled alone has nobody to wait for.
  removal
}

pub fn Device.message_for(self, peer: DeviceId) -> Message {
  acked = @acks[peer]
  news = Ledger {
    seen: @ledger.seen,
    picks: @ledger.picks.filter((tag, _) => not acked.has(tag)),
    tombstones: @ledger.tombstones.filter((removal, _) => not acked.has(removal)),
  }

  Message { from: @id, to: peer, news, acks: @acks }
}

pub fn Device.receive(edit self, message: Message) {
  // A message leaves out what its recipient has, so any other device would get gaps from it.
  require message.to == @id and message.acks.size == @acks.size

  @ledger.merge(message.news)
  for peer, acked in message.acks { @acks[peer].add_all(acked) }
  @acks[message.from].add_all(message.news.seen)
  @discard_tombstones()
}

// The picks in a message that this device knows to have been removed, and so ignores.
pub fn Device.stale_picks(self, message: Message) -> Map<Tag, Photo> {
  message.news.picks.filter((tag, _) => @ledger.seen.has(tag) and not @ledger.picks.has(tag))
}

// Without its acknowledgments, a device sends more and keeps tombstones longer, until it hears from
// the others again.
pub fn Device.lose_memory(edit self) { @acks = List.filled(@acks.size, Version.new()) }

// Whether this device still lacks that peer's acknowledgment of a change.
pub fn Device.is_waiting_for(self, peer: DeviceId, tag: Tag) -> Bool {
  peer != @id and not @acks[peer].has(tag)
}

fn Device.is_waiting_for_anyone(self, tag: Tag) -> Bool {
  for peer in 0..@acks.size {
    if @is_waiting_for(peer, tag) { return true }
  }

  false
}

fn Device.discard_tombstones(edit self) {
  @ledger.tombstones = @ledger.tombstones.filter((removal, _) => @is_waiting_for_anyone(removal))
}

// Only takes the changes that this ledger has never seen. A pick that it has seen and no longer
// holds was removed, so an old message can't bring it back, with or without its tombstone.
fn Ledger.merge(edit self, news: Ledger) {
  for tag, photo in news.picks {
    if not @seen.has(tag) { @picks[tag] = photo }
  }

  for removal, tombstone in news.tombstones {
    if not @seen.has(removal) { @bury(removal, tombstone) }
  }

  @seen.add_all(news.seen)
}

fn Ledger.bury(edit self, removal: Tag, take tombstone: Tombstone) {
  for tag in tombstone.tags { @picks.swap_remove(tag) }
  @tombstones[removal] = tombstone
}

fn Ledger.tags_of(self, photo: Str) -> Set<Tag> {
  var tags = Set<Tag>()
  for tag, picked in @picks {
    if picked == photo { tags.add(tag) }
  }

  tags
}
