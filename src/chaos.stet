// Makes up a script from a seed: people pick and unpick, devices send, and everything goes wrong.
import cli
import random
import ./network { MessageId, Status }
import ./script { Roster, Step }
import ./version { DeviceId, studio_id }

pub type Count = Int where it >= 1
pub type DeviceCount = Int where 1 <= it <= 4_294_967_295  // A Roster's Set holds no more.
pub type Percent = Int where 0 <= it <= 100

pub data Plan {
  seed: u64 = 1,             // the same seed and options give the same run
  devices: DeviceCount = 4,  // how many devices are enrolled at the start
  photos: Count = 12,        // how many proofs there are to pick from
  ticks: Size = 2000,        // how long to run; one device takes a turn in each tick
  loss: Percent = 20,        // the percentage of messages that are lost
  repeats: Percent = 10,     // the percentage of arrivals that will come again
  delay: Count = 300,        // the most ticks that a message can take
  crashes: Percent = 1,      // the percentage of turns in which a device crashes
  offline: Percent = 3,      // the percentage of turns in which a device goes offline
  enroll: Size = 0,          // how many clients are enrolled during the run
  retire: Size = 0,          // how many clients are retired during the run
} where retire < devices + enroll, "--retire is more than the clients that the run ever has"

pub Plan is cli.Cli

// Most messages are quick, so that a slow one is overtaken many times before it arrives.
const slow_percent = 10
const quick_ticks = 5

// These are percentages of a device's turns.
const return_percent = 10
const pick_percent = 20
const unpick_percent = 20

type Chaos {
  plan: Plan,
  rng: random.Rng,
  statuses: List<Status>,
  sent_count: Size = 0,

  // Nobody may send to a device that they've heard is retired. The news arrives in order, so it's
  // enough to keep the retirements in order, and count how many each device has heard of.
  retired: Set<DeviceId> = Set(),
  heard: List<Size>,

  // The messages in flight, under the tick in which they're due.
  due: Map<Int, List<Flight>> = Map(),
}

// `heard` is how many retirements the sender had heard of.
data Flight { id: MessageId, to: DeviceId, heard: Size }

fn name_of(id: DeviceId) -> Text {
  if id == studio_id { "studio" } else { "client{id}" }
}

pub fn Plan.first_line(self) -> Text {
  Roster.of(List.filled_by(@devices, id => name_of(id))).line()
}

// Every device that the run ever has.
pub fn Plan.roster(self) -> Roster {
  Roster.of(List.filled_by(@devices + @enroll, id => name_of(id)))
}

// After the last tick, every device comes back, and the enrolled ones catch up. Only then do the
// messages that are still in flight arrive, when those have no tombstones left.
pub fn Plan.for_each_step<E>(self, handle: fn(Step) fails E) {
  var chaos = Chaos {
    plan: self,
    rng: random.new(@seed),
    statuses: List.filled(@devices, Status {}),
    heard: List.filled(@devices, 0),
  }

  for tick in 0..@ticks {
    chaos.enroll_and_retire(tick, handle)
    for flight in chaos.due.swap_remove(tick) else [] { handle(chaos.fate_of(flight, tick)) }
    for step in chaos.take_turn(tick) { handle(step) }
  }

  chaos.enroll_and_retire(@ticks, handle)
  for id, status in chaos.statuses {
    if not status.is_running { handle(:restart(id)) }
    if not status.is_online { handle(:online(id)) }
  }

  handle(:settle)
  for id in chaos.due.values().flat_map(flights => flights.map(flight => flight.id)).sorted() {
    handle(:deliver(id))
  }

  handle(:show)
}

// The run is cut into one equal part for each enrollment, which is due a third of the way through
// its part. Retirements are spaced in the same way, at two thirds. So all are due by the end.
fn Chaos.enroll_and_retire<E>(edit self, tick: Size, handle: fn(Step) fails E) {
  while @plan.is_due(@statuses.size - @plan.devices, @plan.enroll, 1, tick) {
    if not replace(edit @statuses[studio_id].is_running, true) { handle(:restart(studio_id)) }
    if not replace(edit @statuses[studio_id].is_online, true) { handle(:online(studio_id)) }
    handle(:enroll(name_of(@statuses.size)))
    @statuses.push(Status {})
    @heard.push(@retired.size)
  }

  while @plan.is_due(@retired.size, @plan.retire, 2, tick) and @retired.size < @statuses.size - 1 {
    if not replace(edit @statuses[studio_id].is_running, true) { handle(:restart(studio_id)) }
    id = @any_enrolled_client()
    handle(:retire(id))
    @statuses[id].is_retired = true
    @retired.add(id)
    @heard[studio_id] = @retired.size
  }
}

fn Plan.is_due(self, done: Size, total: Size, thirds: Int, tick: Size) -> Bool {
  done < total and i128(3 * done + thirds) * @ticks <= i128(3 * total) * tick
}

fn Chaos.any_enrolled_client(edit self) -> DeviceId {
  loop {
    id = 1 + @rng.below(@statuses.size - 1)
    if not @statuses[id].is_retired { return id }
  }
}

fn Chaos.fate_of(edit self, flight: Flight, tick: Size) -> Step {
  if @happens(@plan.loss) { return :lose(flight.id) }

  // A message that is refused needs no exception, since its sender had heard less than its
  // recipient.
  if @statuses[flight.to].is_reachable() {
    @heard[flight.to] = max(@heard[flight.to], flight.heard)
  }

  if not @happens(@plan.repeats) { return :deliver(flight.id) }
  @schedule(flight, tick)
  :repeat(flight.id)
}

fn Chaos.take_turn(edit self, tick: Size) -> List<Step> {
  device_count = @statuses.size
  id: DeviceId = @rng.below(device_count)
  var steps = List<Step>()
  if @change_status(id) is some(step) { steps.push(step) }
  if not @statuses[id].is_running { return steps }

  if @happens(pick_percent) { steps.push(:pick(id, @any_photo())) }
  if @happens(unpick_percent) { steps.push(:unpick(id, @any_photo())) }
  if @statuses[id].is_online and device_count > 1 {
    peer = (id + 1 + @rng.below(device_count - 1)) % device_count
    if @retired.position(peer) is some(at) and at < @heard[id] { return steps }
    steps.push(:send(id, peer))
    @sent_count += 1
    @schedule(Flight { id: @sent_count, to: peer, heard: @heard[id] }, tick)
  }

  steps
}

fn Chaos.change_status(edit self, id: DeviceId) -> Step? {
  status = @statuses[id]
  if @happens(if status.is_running { @plan.crashes } else { return_percent }) {
    @statuses[id].is_running = not status.is_running
    return if status.is_running { :crash(id) } else { :restart(id) }
  }

  if @happens(if status.is_online { @plan.offline } else { return_percent }) {
    @statuses[id].is_online = not status.is_online
    return if status.is_online { :offline(id) } else { :online(id) }
  }

  none
}

fn Chaos.schedule(edit self, flight: Flight, now: Size) {
  longest = if @happens(slow_percent) { @plan.delay } else { min(@plan.delay, quick_ticks) }

  // Whatever is due after the last tick arrives at the end, however late it is.
  tick = now + 1 + min(@rng.below(longest), @plan.ticks)
  @due.get_or_insert(tick, []).push(flight)
}

fn Chaos.any_photo(edit self) -> Text { "IMG_{(@rng.below(@plan.photos) + 1).zero_pad(4)}" }

fn Chaos.happens(edit self, percent: Percent) -> Bool { @rng.below(100) < percent }
