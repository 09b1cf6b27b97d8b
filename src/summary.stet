// Words what `simulate` prints.
import ./report { describe_network, tag_name }
import ./script { Roster }
import ./simulation { Simulation }
import ./version { studio_id }

pub fn summarize(simulation: Simulation) -> List<Text> {
  network = simulation.network
  tally = simulation.tally
  var lines: List<Text> = [
    "changes:     {tally.picks} picked, {tally.removals} removed",
    "messages:    {network.sent_count} sent, {tally.lost} lost, {tally.repeated} repeated",
    "devices:     {tally.crashes} crashed, {tally.outages} went offline",
    "stale picks: {tally.stale_picks} ignored",
    "tombstones:  at most {tally.most_tombstones} on one device",
  ]

  if not simulation.has_converged() {
    lines.push("THE DEVICES DID NOT CONVERGE")
    roster = simulation.plan.roster()
    return lines + describe_network(network, roster) + describe_wrong_picks(simulation, roster)
  }

  favorites = network.devices[studio_id].favorites()
  count = favorites.size.with_noun("favorite", "favorites")
  if network.statuses.any(status => status.is_retired) {
    lines.push("All enrolled devices agree on {count}, and have no tombstones left.")
  } else {
    lines.push("All devices agree on {count}, and no tombstones are left.")
  }

  for photo in favorites { lines.push("  {photo}") }
  lines
}

fn describe_wrong_picks(simulation: Simulation, roster: Roster) -> List<Text> {
  var lines = List<Text>()
  right_picks = simulation.log.right_picks(simulation.network)
  for id in simulation.network.enrolled() {
    device = simulation.network.devices[id]
    for tag, photo in right_picks {
      if device.ledger.picks.get(tag) == photo { continue }
      lines.push("{roster.name(id)} lacks pick {tag_name(tag, roster)} of {photo}")
    }

    for tag, photo in device.ledger.picks.to_map() {
      if right_picks.get(tag) == photo { continue }
      lines.push("{roster.name(id)} shouldn't have pick {tag_name(tag, roster)} of {photo}")
    }
  }

  lines
}
