// Makes up a script from a seed: people pick and unpick, devices send, and everything goes wrong.
import cli
import random
import ./network { MessageId, Status }
import ./script { Roster, Step }
import ./version { DeviceId }

pub type Count = Int where it >= 1
pub type DeviceCount = Int where 1 <= it <= 4_294_967_295  // A Roster's Set holds no more.
pub type Percent = Int where 0 <= it <= 100

pub data Plan {
  seed: u64 = 1,             // the same seed and options give the same run
  devices: DeviceCount = 4,  // how many devices are enrolled
  photos: Count = 12,        // how many proofs there are to pick from
  ticks: Size = 2000,        // how long to run; one device takes a turn in each tick
  loss: Percent = 20,        // the percentage of messages that are lost
  repeats: Percent = 10,     // the percentage of arrivals that will come again
  delay: Count = 300,        // the most ticks that a message can take
  crashes: Percent = 1,      // the percentage of turns in which a device crashes
  offline: Percent = 3,      // the percentage of turns in which a device goes offline
}

pub Plan is cli.Cli

// Most messages are quick, so that a slow one is overtaken many times before it arrives.
const slow_percent = 10
const quick_ticks = 5

// These are percentages of a device's turns.
const return_percent = 10
const pick_percent = 20
const unpick_percent = 20

type Chaos {
  plan: Plan,
  rng: random.Rng,
  statuses: List<Status>,
  sent_count: Size = 0,

  // The messages in flight, under the tick in which they're due.
  due: Map<Int, List<MessageId>> = Map(),
}

pub fn Plan.roster(self) -> Roster {
  Roster.of(List.filled_by(@devices, id => if id == 0 { "studio" } else { "client{id}" }))
}

// After the last tick, every device comes back and catches up. Only then do the messages that are
// still in flight arrive, when every tombstone is gone.
pub fn Plan.for_each_step<E>(self, handle: fn(Step) fails E) {
  var chaos = Chaos {
    plan: self,
    rng: random.new(@seed),
    statuses: List.filled(@devices, Status {}),
  }

  for tick in 0..@ticks {
    for id in chaos.due.swap_remove(tick) else [] { handle(chaos.fate_of(id, tick)) }
    for step in chaos.take_turn(tick) { handle(step) }
  }

  for id, status in chaos.statuses {
    if not status.is_running { handle(:restart(id)) }
    if not status.is_online { handle(:online(id)) }
  }

  handle(:settle)
  for id in chaos.due.values().flat_map(ids => ids).sorted() { handle(:deliver(id)) }
  handle(:show)
}

fn Chaos.fate_of(edit self, id: MessageId, tick: Size) -> Step {
  if @happens(@plan.loss) { return :lose(id) }
  if not @happens(@plan.repeats) { return :deliver(id) }
  @schedule(id, tick)
  :repeat(id)
}

fn Chaos.take_turn(edit self, tick: Size) -> List<Step> {
  id: DeviceId = @rng.below(@plan.devices)
  var steps = List<Step>()
  if @change_status(id) is some(step) { steps.push(step) }
  if not @statuses[id].is_running { return steps }

  if @happens(pick_percent) { steps.push(:pick(id, @any_photo())) }
  if @happens(unpick_percent) { steps.push(:unpick(id, @any_photo())) }
  if @statuses[id].is_online and @plan.devices > 1 {
    peer = (id + 1 + @rng.below(@plan.devices - 1)) % @plan.devices
    steps.push(:send(id, peer))
    @sent_count += 1
    @schedule(@sent_count, tick)
  }

  steps
}

fn Chaos.change_status(edit self, id: DeviceId) -> Step? {
  status = @statuses[id]
  if @happens(if status.is_running { @plan.crashes } else { return_percent }) {
    @statuses[id].is_running = not status.is_running
    return if status.is_running { :crash(id) } else { :restart(id) }
  }

  if @happens(if status.is_online { @plan.offline } else { return_percent }) {
    @statuses[id].is_online = not status.is_online
    return if status.is_online { :offline(id) } else { :online(id) }
  }

  none
}

fn Chaos.schedule(edit self, id: MessageId, now: Size) {
  longest = if @happens(slow_percent) { @plan.delay } else { min(@plan.delay, quick_ticks) }

  // Whatever is due after the last tick arrives at the end, however late it is.
  tick = now + 1 + min(@rng.below(longest), @plan.ticks)
  @due.get_or_insert(tick, []).push(id)
}

fn Chaos.any_photo(edit self) -> Text { "IMG_{(@rng.below(@plan.photos) + 1).zero_pad(4)}" }

fn Chaos.happens(edit self, percent: Percent) -> Bool { @rng.below(100) < percent }
