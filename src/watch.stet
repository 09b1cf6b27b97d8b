// Tells what a step changed on one device, by comparing the device with how it was before.
import ./device { Device, Ledger, Snapshot }
import ./network { Network }
import ./picks { Photo, Picks }
import ./report { tag_name }
import ./script { Roster }
import ./version { DeviceId }

// A piece of news: something that the studio did, and that the others hear of later.
pub type Notice = enrolled(DeviceId) | retired(DeviceId)

fn Notice.has_reached(self, device: Device) -> Bool {
  match self {
    :enrolled(id) => device.has_heard_of(id)
    :retired(id) => device.retired.has(id)
  }
}

fn Notice.describe(self, roster: Roster) -> Text {
  match self {
    :enrolled(id) => "{roster.name(id)} is enrolled"
    :retired(id) => "{roster.name(id)} is retired"
  }
}

// A device as it was before the step, and the news that it had yet to hear.
pub type Watch { id: DeviceId, before: Snapshot, unheard: List<Notice> }

pub fn Watch.new(device: Device, notices: [Notice]) -> Watch {
  unheard = notices.filter(notice => not notice.has_reached(device))
  Watch { id: device.id, before: device.ledger.snapshot(), unheard }
}

// A newcomer is said to gain all that it starts with, but not to hear the news that came before it.
pub fn Watch.for_newcomer(id: DeviceId) -> Watch {
  Watch { id, before: Ledger.new().snapshot(), unheard: [] }
}

// Nothing that the device had seen comes back, so what it has gained is just what it hadn't seen,
// and there's no need to go through the rest.
pub fn Watch.describe_changes(self, network: Network, roster: Roster) -> List<Text> {
  device = network.devices[@id]
  name = roster.name(@id)
  var lines = List<Text>()
  for notice in @unheard {
    if notice.has_reached(device) { lines.push("  {name} hears that {notice.describe(roster)}") }
  }

  (gained, lost) = @favorites_gained_and_lost(device.ledger.picks)
  for photo in gained { lines.push("  {name} gains {photo}") }
  for photo in lost { lines.push("  {name} loses {photo}") }

  for removal, _ in device.ledger.tombstones.beyond(@before.seen) {
    lines.push("  {name} stores tombstone {tag_name(removal, roster)}")
  }

  for removal, _ in @before.tombstones.lost_by(device.ledger.tombstones, @before.seen) {
    lines.push("  {name} discards tombstone {tag_name(removal, roster)}")
  }

  lines
}

// Each list is in order of name.
fn Watch.favorites_gained_and_lost(self, picks: Picks) -> (List<Photo>, List<Photo>) {
  // A snapshot can't count a photo's picks without a search, so work back from how many more it
  // has.
  var growth = Map<Photo, Int>()
  for _, photo in picks.by_tag.beyond(@before.seen) { growth.get_or_insert(photo.value, 0) += 1 }
  for _, photo in @before.picks.lost_by(picks.by_tag, @before.seen) {
    growth.get_or_insert(photo.value, 0) -= 1
  }

  // A photo is a favorite while it has a pick, and each of these had one before or has one now.
  var gained = List<Photo>(), lost = List<Photo>()
  for photo, added in growth {
    count_now = picks.count_of(photo)
    count_before = count_now - added
    if count_before == 0 { gained.push(photo) }
    if count_now == 0 { lost.push(photo) }
  }

  gained.sort()
  lost.sort()
  (gained, lost)
}
