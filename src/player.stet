// Plays a script a line at a time, and says what each step did.
import ./device { Device, Ledger }
import ./network { Network, Refusal }
import ./report { describe_changes, describe_network, tag_name }
import ./script { Mistake, Outcome, Receipt, Roster, Step, words_of }
import ./version { DeviceId, studio_id }

// There's no stage until a line has enrolled the devices.
pub type Player { stage: Stage? }

type Stage {
  roster: Roster,
  network: Network,

  // In the order that they happened.
  notices: List<Notice> = [],
}

// Something that the studio did, and that the others hear of later.
type Notice = enrolled(DeviceId) | retired(DeviceId)

fn Notice.has_reached(self, device: Device) -> Bool {
  match self {
    :enrolled(id) => device.has_heard_of(id)
    :retired(id) => device.retired.has(id)
  }
}

fn Notice.describe(self, roster: Roster) -> Text {
  match self {
    :enrolled(id) => "{roster.name(id)} is enrolled"
    :retired(id) => "{roster.name(id)} is retired"
  }
}

pub fn Player.new() -> Player { Player { stage: none } }

// Returns the lines to print.
pub fn Player.play(edit self, line: [u8]) -> List<Text> {
  text = line.utf8() else fail Mistake { message: "the line isn't UTF-8" }
  words = words_of(text)
  if words.is_empty() { return [] }
  if edit @stage is some(stage) {
    step = Step.parse(words, stage.roster)
    return stage.play(step) catch refusal { fail Mistake { message: stage.explain(refusal) } }
  }

  roster = Roster.parse(words)
  @stage = Stage { network: Network.new(roster.size()), roster }
  []
}

fn Stage.play(edit self, step: Step) -> List<Text> {
  listeners = @listeners(step)
  before = listeners.map(id => @network.devices[id].ledger.snapshot())
  unheard =
    listeners.map(id => @notices.filter(notice => not notice.has_reached(@network.devices[id])))
  outcome = step.run(edit @network)

  var lines: List<Text> = [@headline(step, outcome)]
  if step is :show {
    for line in describe_network(@network, @roster) { lines.push("  {line}") }
  }

  if step is :enroll(name) {
    id = @roster.size()
    @roster.add(name)
    @notices.push(:enrolled(id))
    lines.append(describe_changes(name, Ledger.new().snapshot(), @network.devices[id], @roster))
  }

  if step is :retire(id) { @notices.push(:retired(id)) }

  if outcome is :carried(receipt) { lines.append(@describe_stale_picks(receipt)) }
  for at, id in listeners {
    device = @network.devices[id]
    name = @roster.name(id)
    for notice in unheard[at] {
      if notice.has_reached(device) { lines.push("  {name} hears that {notice.describe(@roster)}") }
    }

    lines.append(describe_changes(name, before[at], device, @roster))
  }

  lines
}

// The devices that may get a message in this step, or lose tombstones to a retirement.
fn Stage.listeners(self, step: Step) -> List<DeviceId> {
  match step {
    :deliver(id) | :repeat(id) => if @network.in_flight.get(id) is some(message) {
      [message.to]
    } else {
      []
    }
    :retire(_) => [studio_id]
    :sync(a, b) => [a, b]
    :settle => List.filled_by(@roster.size(), id => id)
    else => []
  }
}

fn Stage.describe_stale_picks(self, receipt: Receipt) -> List<Text> {
  name = @roster.name(receipt.to)
  receipt.stale_picks.map((tag, photo) => {
    "  {name} ignores pick {tag_name(tag, @roster)} of {photo}, which was removed"
  })
}

fn Stage.headline(self, step: Step, outcome: Outcome) -> Text {
  roster = @roster
  match step {
    :enroll(name) => "{roster.name(studio_id)} enrolls {name}"
    :retire(id) => "{roster.name(studio_id)} retires {roster.name(id)}"
    :pick(id, photo) => "{roster.name(id)} picks {photo}{@as_tag(outcome)}"
    :unpick(id, photo) if outcome is :nothing_to_unpick =>
      "{roster.name(id)} has no pick of {photo} to remove"
    :unpick(id, photo) => "{roster.name(id)} unpicks {photo}{@as_tag(outcome)}"
    :send(from, to) => {
      id = @network.sent_count
      message = @network.in_flight[id]
      spare = message.spare()
      pick_count = message.news.picks.count_beyond(spare)
      tombstone_count = message.news.tombstones.count_beyond(spare)
      picks = pick_count.with_noun("pick", "picks")
      tombstones = tombstone_count.with_noun("tombstone", "tombstones")
      "{roster.name(from)} sends message {id} to {roster.name(to)}, with {picks} and {tombstones}"
    }
    :deliver(id) => "message {id} {@arrival(outcome)}"
    :repeat(id) => "a copy of message {id} {@arrival(outcome)}"
    :lose(id) => "message {id} is lost"
    :redirect(id, to) =>
      "message {id} from {roster.name(@network.in_flight[id].from)} now goes to {roster.name(to)}"
    :offline(id) => "{roster.name(id)} goes offline"
    :online(id) => "{roster.name(id)} comes online"
    :crash(id) => "{roster.name(id)} crashes"
    :restart(id) => "{roster.name(id)} restarts"
    :sync(a, b) => "{roster.name(a)} and {roster.name(b)} sync"
    :settle => "the reachable devices catch up"
    :show => "the state is now:"
  }
}

fn Stage.as_tag(self, outcome: Outcome) -> Text {
  if outcome is :tagged(tag) { " ({tag_name(tag, @roster)})" } else { "" }
}

fn Stage.arrival(self, outcome: Outcome) -> Text {
  :carried(receipt) = outcome else panic("deliver and repeat always give a receipt")
  match receipt.delivery {
    :arrived => "reaches {@roster.name(receipt.to)}"
    :lost => "is lost, since {@roster.name(receipt.to)} is away"
    :refused => "is refused, since {@roster.name(receipt.from)} is retired"
  }
}

fn Stage.explain(self, refusal: Refusal) -> Text {
  match refusal {
    :crashed(id) => "{@roster.name(id)} has crashed, and hasn't restarted"
    :offline(id) => "{@roster.name(id)} is offline"
    :to_itself => "a device can't send to itself"
    :not_in_flight(id) => "message {id} isn't in flight"
    :retiring_the_studio => "{@roster.name(studio_id)} is the studio, which can't be retired"
    :already_retired(id) => "{@roster.name(id)} is retired already"
    :heard_retired(by, peer) => "{@roster.name(by)} has heard that {@roster.name(peer)} is retired"
    :redirecting_to_retired(id) => "{@roster.name(id)} is retired"
    :redirecting_to_sender(id) => "a message can't go back to its sender, {@roster.name(id)}"
  }
}
