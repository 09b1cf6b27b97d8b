// Puts a step into words, or the reason that it can't happen.
import ./network { Network, Refusal }
import ./report { describe_network, tag_name }
import ./script { Outcome, Receipt, Roster, Step }
import ./version { studio_id }

// Takes the network as the step left it. What the step changed on each device is a Watch's to tell.
pub fn describe_step(step: Step, outcome: Outcome, network: Network, roster: Roster) -> List<Text> {
  var lines: List<Text> = [headline(step, outcome, network, roster)]
  lines.append(details(step, outcome, network, roster))
  lines
}

fn details(step: Step, outcome: Outcome, network: Network, roster: Roster) -> List<Text> {
  match (step, outcome) {
    (:show, _) => describe_network(network, roster).map(line => "  {line}")
    (_, :carried(receipt)) => describe_stale_picks(receipt, roster)
    else => []
  }
}

fn describe_stale_picks(receipt: Receipt, roster: Roster) -> List<Text> {
  name = roster.name(receipt.to)
  receipt.stale_picks.map((tag, photo) => {
    "  {name} ignores pick {tag_name(tag, roster)} of {photo}, which was removed"
  })
}

fn headline(step: Step, outcome: Outcome, network: Network, roster: Roster) -> Text {
  match step {
    :enroll(name) => "{roster.name(studio_id)} enrolls {name}"
    :retire(id) => "{roster.name(studio_id)} retires {roster.name(id)}"
    :pick(id, photo) => "{roster.name(id)} picks {photo}{as_tag(outcome, roster)}"
    :unpick(id, photo) if outcome is :nothing_to_unpick =>
      "{roster.name(id)} has no pick of {photo} to remove"
    :unpick(id, photo) => "{roster.name(id)} unpicks {photo}{as_tag(outcome, roster)}"
    :send(_, _) => describe_last_sent(network, roster)
    :deliver(id) => "message {id} {arrival(outcome, roster)}"
    :repeat(id) => "a copy of message {id} {arrival(outcome, roster)}"
    :lose(id) => "message {id} is lost"
    :redirect(id, to) =>
      "message {id} from {roster.name(network.in_flight[id].from)} now goes to {roster.name(to)}"
    :offline(id) => "{roster.name(id)} goes offline"
    :online(id) => "{roster.name(id)} comes online"
    :crash(id) => "{roster.name(id)} crashes"
    :restart(id) => "{roster.name(id)} restarts"
    :sync(a, b) => "{roster.name(a)} and {roster.name(b)} sync"
    :settle => "the reachable devices catch up"
    :show => "the state is now:"
  }
}

fn describe_last_sent(network: Network, roster: Roster) -> Text {
  id = network.sent_count
  message = network.in_flight[id]
  from = roster.name(message.from)
  to = roster.name(message.to)
  acked = message.acked_by_recipient()
  picks = message.snapshot.picks.count_beyond(acked).with_noun("pick", "picks")
  tombstones = message.snapshot.tombstones.count_beyond(acked).with_noun("tombstone", "tombstones")
  "{from} sends message {id} to {to}, with {picks} and {tombstones}"
}

fn as_tag(outcome: Outcome, roster: Roster) -> Text {
  if outcome is :tagged(tag) { " ({tag_name(tag, roster)})" } else { "" }
}

fn arrival(outcome: Outcome, roster: Roster) -> Text {
  :carried(receipt) = outcome else panic("deliver and repeat always give a receipt")
  match receipt.delivery {
    :arrived => "reaches {roster.name(receipt.to)}"
    :lost => "is lost, since {roster.name(receipt.to)} is away"
    :refused => "is refused, since {roster.name(receipt.from)} is retired"
  }
}

pub fn describe_refusal(refusal: Refusal, roster: Roster) -> Text {
  match refusal {
    :crashed(id) => "{roster.name(id)} has crashed, and hasn't restarted"
    :offline(id) => "{roster.name(id)} is offline"
    :to_itself => "a device can't send to itself"
    :not_in_flight(id) => "message {id} isn't in flight"
    :retiring_the_studio => "{roster.name(studio_id)} is the studio, which can't be retired"
    :already_retired(id) => "{roster.name(id)} is retired already"
    :heard_retired(by, peer) => "{roster.name(by)} has heard that {roster.name(peer)} is retired"
    :redirecting_to_retired(id) => "{roster.name(id)} is retired"
    :redirecting_to_sender(id) => "a message can't go back to its sender, {roster.name(id)}"
  }
}
