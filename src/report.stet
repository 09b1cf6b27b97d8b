// Describes the state of the network in words.
import ./device { Device }
import ./network { Network }
import ./script { Roster }
import ./version { Tag }

// Each device's favorites and tombstones, and then the messages in flight.
pub fn describe_network(network: Network, roster: Roster) -> List<Text> {
  var lines = List<Text>()
  for id, device in network.devices {
    status = network.statuses[id]
    crashed = if status.is_running { "" } else { " (crashed)" }
    offline = if status.is_online { "" } else { " (offline)" }
    retired = if status.is_retired { " (retired)" } else { "" }
    favorites = if device.ledger.picks.is_empty() {
      "no favorites"
    } else {
      device.favorites().join(", ")
    }

    lines.push("{roster.name(id)}{crashed}{offline}{retired}: {favorites}")
    lines.append(describe_tombstones(device, roster))
  }

  for id in network.in_flight.keys().sorted() {
    message = network.in_flight[id]
    lines.push(
      "message {id} is in flight from {roster.name(message.from)} to {roster.name(message.to)}"
    )
  }

  lines
}

fn describe_tombstones(device: Device, roster: Roster) -> List<Text> {
  device.ledger.tombstones.to_map().map((removal, tombstone) => {
    var awaited = List<Text>()
    for peer in 0..roster.size() {
      if device.is_waiting_for(peer, removal) { awaited.push(roster.name(peer)) }
    }

    "  tombstone {tag_name(removal, roster)} for {tombstone.photo} waits for {awaited.join(", ")}"
  })
}

pub fn tag_name(tag: Tag, roster: Roster) -> Text { "{roster.name(tag.device)}:{tag.number}" }
