// Describes the state of the network in words.
import ./device { Device, Snapshot }
import ./network { Network }
import ./picks { Photo }
import ./script { Roster }
import ./version { Tag }

// Each device's favorites and tombstones, and then the messages in flight.
pub fn describe_network(network: Network, roster: Roster) -> List<Text> {
  var lines = List<Text>()
  for id, device in network.devices {
    status = network.statuses[id]
    crashed = if status.is_running { "" } else { " (crashed)" }
    offline = if status.is_online { "" } else { " (offline)" }
    retired = if status.is_retired { " (retired)" } else { "" }
    favorites = if device.ledger.picks.is_empty() {
      "no favorites"
    } else {
      device.favorites().join(", ")
    }

    lines.push("{roster.name(id)}{crashed}{offline}{retired}: {favorites}")
    lines.append(describe_tombstones(device, roster))
  }

  for id in network.in_flight.keys().sorted() {
    message = network.in_flight[id]
    lines.push(
      "message {id} is in flight from {roster.name(message.from)} to {roster.name(message.to)}"
    )
  }

  lines
}

fn describe_tombstones(device: Device, roster: Roster) -> List<Text> {
  device.ledger.tombstones.to_map().map((removal, tombstone) => {
    var awaited = List<Text>()
    for peer in 0..roster.size() {
      if device.is_waiting_for(peer, removal) { awaited.push(roster.name(peer)) }
    }

    "  tombstone {tag_name(removal, roster)} for {tombstone.photo} waits for {awaited.join(", ")}"
  })
}

// How a device's ledger has changed. Nothing that it had seen comes back, so what it has gained is
// just what it hadn't seen, and there's no need to go through the rest.
pub fn describe_changes(name: Str, before: Snapshot, device: Device, roster: Roster) -> List<Text> {
  after = device.ledger

  // How many more picks each photo has.
  var growth = Map<Photo, Int>()
  for _, photo in after.picks.by_tag.beyond(before.seen) {
    growth.get_or_insert(photo.value, 0) += 1
  }

  for _, photo in before.picks.lost_by(after.picks.by_tag, before.seen) {
    growth.get_or_insert(photo.value, 0) -= 1
  }

  var lines = List<Text>()
  photos = growth.keys().sorted()
  for photo in photos {
    if after.picks.count_of(photo) == growth[photo] { lines.push("  {name} gains {photo}") }
  }

  for photo in photos {
    if after.picks.count_of(photo) == 0 { lines.push("  {name} loses {photo}") }
  }

  for removal, _ in after.tombstones.beyond(before.seen) {
    lines.push("  {name} stores tombstone {tag_name(removal, roster)}")
  }

  for removal, _ in before.tombstones.lost_by(after.tombstones, before.seen) {
    lines.push("  {name} discards tombstone {tag_name(removal, roster)}")
  }

  lines
}

pub fn tag_name(tag: Tag, roster: Roster) -> Text { "{roster.name(tag.device)}:{tag.number}" }
