// The language that drives the network: a line that enrolls the devices, then a step on each line.
import ./history { Removal }
import ./network { Delivery, MessageId, Network }
import ./picks { Photo }
import ./version { DeviceId, Tag }

pub type Step =
  | enroll(name: Text)
  | retire(DeviceId)
  | pick(DeviceId, Photo)
  | unpick(DeviceId, Photo)
  | send(from: DeviceId, to: DeviceId)
  | deliver(MessageId)
  | repeat(MessageId)
  | lose(MessageId)
  | redirect(MessageId, to: DeviceId)
  | offline(DeviceId)
  | online(DeviceId)
  | crash(DeviceId)
  | restart(DeviceId)
  | sync(DeviceId, DeviceId)
  | settle
  | show

table Usage | operands: Str {
  enroll    | " NAME"
  retire    | " DEVICE"
  pick      | " DEVICE PHOTO"
  unpick    | " DEVICE PHOTO"
  send      | " FROM TO"
  deliver   | " MESSAGE"
  repeat    | " MESSAGE"
  lose      | " MESSAGE"
  redirect  | " MESSAGE DEVICE"
  offline   | " DEVICE"
  online    | " DEVICE"
  crash     | " DEVICE"
  restart   | " DEVICE"
  sync      | " DEVICE DEVICE"
  settle    | ""
  show      | ""
}

pub data Mistake { message: Text }

// The names of all the devices so far. A name's position is its device's id.
pub type Roster { names: Set<Text> }

// A comment starts at a word that begins with #. But in `pick ann IMG #12`, nobody can tell a
// comment from the rest of the photo's name, so that's a mistake.
pub fn words_of(line: Str) -> List<Str> {
  var words = line.words().list()
  at = words.find_where(word => word.starts_with("#")) else return words
  if words[..at] is ["pick" | "unpick", _, photo] and words[at].bytes is ['#', '0'..='9', ..] {
    fail Mistake { message: "a photo's name is one word, so {words[at]} can't follow {photo}" }
  }

  words.truncate(at)
  words
}

pub fn Roster.parse(words: [Str]) -> Roster {
  ["devices", _, ..] = words else fail Mistake { message: "expected devices NAME... first" }
  var names = Set<Text>()
  for name in words[1..] {
    if not names.add(name) { fail Mistake { message: "{name} is enrolled twice" } }
  }

  Roster { names }
}

pub fn Roster.of(names: [Text]) -> Roster { Roster { names: Set.of(names) } }

pub fn Roster.add(edit self, name: Str) {
  require not @names.has(name)

  @names.add(name)
}

pub fn Roster.size(self) -> Size { @names.size }

pub fn Roster.name(self, id: DeviceId) -> Str { @names.key_at(id) }

pub fn Roster.line(self) -> Text { "devices {@names.keys().join(" ")}" }

fn Roster.id(self, name: Str) -> DeviceId {
  @names.position(name) else fail Mistake { message: "{name} isn't enrolled" }
}

pub fn Step.parse(words: [Str], roster: Roster) -> Step {
  require words.size > 0

  match words {
    ["enroll", name] if roster.names.has(name) => fail Mistake {
      message: "the name {name} has been used already",
    }
    ["enroll", name] => :enroll(name)
    ["retire", device] => :retire(roster.id(device))
    ["pick", device, photo] => :pick(roster.id(device), photo)
    ["unpick", device, photo] => :unpick(roster.id(device), photo)
    ["send", from, to] => :send(roster.id(from), roster.id(to))
    ["deliver", message] => :deliver(parse_message_id(message))
    ["repeat", message] => :repeat(parse_message_id(message))
    ["lose", message] => :lose(parse_message_id(message))
    ["redirect", message, to] => :redirect(parse_message_id(message), roster.id(to))
    ["offline", device] => :offline(roster.id(device))
    ["online", device] => :online(roster.id(device))
    ["crash", device] => :crash(roster.id(device))
    ["restart", device] => :restart(roster.id(device))
    ["sync", a, b] => :sync(roster.id(a), roster.id(b))
    ["settle"] => :settle
    ["show"] => :show
    ["devices", ..] => fail Mistake {
      message: "devices can't enroll partway through, but enroll NAME can",
    }
    else => {
      usage = Usage.from_name(words[0]) else fail Mistake { message: "{words[0]} isn't a step" }
      fail Mistake { message: "expected {usage.name}{usage.operands}" }
    }
  }
}

fn parse_message_id(word: Str) -> MessageId {
  if word.parse_digits(10) is some(number) and MessageId.of(number) is some(id) { return id }
  fail Mistake { message: "{word} isn't a message number" }
}

pub fn Step.line(self, roster: Roster) -> Text {
  match self {
    :enroll(name) => "enroll {name}"
    :retire(device) => "retire {roster.name(device)}"
    :pick(device, photo) => "pick {roster.name(device)} {photo}"
    :unpick(device, photo) => "unpick {roster.name(device)} {photo}"
    :send(from, to) => "send {roster.name(from)} {roster.name(to)}"
    :deliver(message) => "deliver {message}"
    :repeat(message) => "repeat {message}"
    :lose(message) => "lose {message}"
    :redirect(message, to) => "redirect {message} {roster.name(to)}"
    :offline(device) => "offline {roster.name(device)}"
    :online(device) => "online {roster.name(device)}"
    :crash(device) => "crash {roster.name(device)}"
    :restart(device) => "restart {roster.name(device)}"
    :sync(a, b) => "sync {roster.name(a)} {roster.name(b)}"
    :settle => "settle"
    :show => "show"
  }
}

// What a step did, where that isn't plain from the step itself.
pub type Outcome =
  | done
  | tagged(Tag)  // the pick or the removal that it made
  | nothing_to_unpick
  | carried(Receipt)  // for deliver and repeat

// What became of a message, or of a copy of one. The message itself may be gone.
pub data Receipt {
  from: DeviceId,
  to: DeviceId,
  delivery: Delivery,

  // The removed picks that its recipient ignored. There are none unless it arrived.
  stale_picks: Map<Tag, Frozen<Photo>>,
}

pub fn Step.run(self, edit network: Network) -> Outcome {
  spec before = old network

  // The history gains just the pick or the removal that the step asks for.
  claim if succeeds and result is :tagged(tag) {
    match self {
      :pick(_, photo) => identical(network.history, before.history.with_pick(tag, photo))
      :unpick(id, photo) => identical(network.history, before.history.with_removal(tag, Removal {
        photo,
        held: before.devices[id].ledger.picks.by_tag,
      }))
      else => false
    }
  } else {
    identical(network.history, before.history)
  }

  // Nobody's pick or removal is passed over.
  claim if self is :pick(id, photo) and before.statuses[id].is_running {
    succeeds and result is :tagged(tag) and network.devices[id].ledger.picks.get(tag) == photo
  }

  claim if self is :unpick(id, photo) and before.statuses[id].is_running {
    succeeds and not network.devices[id].ledger.holds(photo)
  }

  match self {
    :enroll(_) => network.enroll()
    :retire(device) => network.retire(device)
    :pick(device, photo) => return :tagged(network.pick(device, photo))
    :unpick(device, photo) => {
      removal = network.unpick(device, photo) else return :nothing_to_unpick
      return :tagged(removal)
    }
    :send(from, to) => _ = network.send(from, to)
    :deliver(message) => {
      receipt = carry_copy(edit network, message)
      network.drop(message)
      return :carried(receipt)
    }
    :repeat(message) => return :carried(carry_copy(edit network, message))
    :lose(message) => network.drop(message)
    :redirect(message, to) => network.redirect(message, to)
    :offline(device) => network.set_online(device, false)
    :online(device) => network.set_online(device, true)
    :crash(device) => network.crash(device)
    :restart(device) => network.restart(device)
    :sync(a, b) => network.sync(a, b)
    :settle => network.settle()
    :show => {}
  }

  :done
}

fn carry_copy(edit network: Network, id: MessageId) -> Receipt {
  delivery = network.deliver_copy(id)
  message = network.in_flight[id]

  // It's safe to ask afterwards, since a message never removes a pick that it offers.
  stale_picks = if delivery is :arrived {
    network.devices[message.to].stale_picks(message)
  } else {
    Map()
  }

  Receipt { from: message.from, to: message.to, delivery, stale_picks }
}
