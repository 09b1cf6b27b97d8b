import ./device { Device }
import ./network { Network }
import ./scale { Scale }

fn steps_of(plan: Plan) -> List<Step> {
  var steps = List<Step>()
  plan.for_each_step(step => steps.push(step))
  steps
}

fn verbs_of(plan: Plan) -> Set<Text> {
  roster = plan.roster()
  Set.of(steps_of(plan).map(step => "{step.line(roster).cut(' ').0}"))
}

test "a seed repeats its run" {
  expect steps_of(Plan { seed: 7 }) == steps_of(Plan { seed: 7 })
  expect steps_of(Plan { seed: 7 }) != steps_of(Plan { seed: 8 })
}

test "the usual plan has every fault, and each can be turned off" {
  usual = verbs_of(Plan {})
  expect usual.difference(verbs_of(Plan { loss: 0 })) == Set.of<Text>(["lose"])
  expect usual.difference(verbs_of(Plan { repeats: 0 })) == Set.of<Text>(["repeat"])
  expect usual.difference(verbs_of(Plan { crashes: 0 })) == Set.of<Text>(["crash", "restart"])
  expect usual.difference(verbs_of(Plan { offline: 0 })) == Set.of<Text>(["offline", "online"])
}

// With no device away, each tick ends with a send, so the sends count the ticks.
fn steady_plan(delay: Count) -> Plan { Plan { delay, ticks: 20_000, crashes: 0, offline: 0 } }

// How many ticks each message or copy was on its way, up to the end of the last tick.
fn waits_of(plan: Plan) -> List<Int> {
  var left_at = List<Int>(), waits = List<Int>()
  for step in steps_of(plan) {
    now = left_at.size
    match step {
      :send(_, _) => left_at.push(now)
      :deliver(id) | :repeat(id) | :lose(id) => {
        waits.push(now - left_at[id - 1])
        left_at[id - 1] = now
      }
      :settle => break
      else => {}
    }
  }

  expect left_at.size == plan.ticks
  waits
}

test "messages take every number of ticks up to the delay, and no more" {
  delay = each(1, 3, 7, 40)
  expect Set.of(waits_of(steady_plan(delay))) == Set.of(List.filled_by(delay, at => at + 1))
}

test "most messages are quick, and a few take most of a long delay" {
  delay = each(300, 2000)
  waits = waits_of(steady_plan(delay))
  expect is_about(90, waits.count(wait => wait <= 5), waits.size)
  expect is_about(5, waits.count(wait => wait > delay / 2), waits.size)
  expect waits.any(wait => wait > delay * 95 / 100) and waits.all(wait => wait <= delay)
}

test "a delay that is longer than the run holds the slow messages to the end" {
  plan = steady_plan(Int.max_value())
  steps = steps_of(plan)
  settle = steps.find(:settle) else panic("every run settles")
  expect is_about(10, steps[settle..].count(step => step is :deliver(_)), plan.ticks)
}

// To within two percentage points.
fn is_about(percent: Int, part: Int, whole: Int) -> Bool {
  whole > 0 and (part * 100 - percent * whole).abs() <= 2 * whole
}

test "messages are lost and repeated as often as the plan says" {
  (loss, repeats) = each((20, 10), (60, 40))
  steps = steps_of(Plan { ..steady_plan(5), loss, repeats })
  lost = steps.count(step => step is :lose(_))
  repeated = steps.count(step => step is :repeat(_))
  arrived = repeated + steps.count(step => step is :deliver(_))
  expect is_about(loss, lost, lost + arrived) and is_about(repeats, repeated, arrived)
}

test "devices crash and go offline as often as the plan says, and come back during the run" {
  percent = each(5, 30)

  // Each turn that ends with a send leads to one in which that device may leave.
  for plan in [
    Plan { ..steady_plan(5), crashes: percent },
    Plan { ..steady_plan(5), offline: percent },
  ] {
    steps = steps_of(plan)
    left = steps.count(step => step is :crash(_) | :offline(_))
    expect is_about(percent, left, steps.count(step => step is :send(_, _)))
    expect left > 100
  }
}

test "every device picks and unpicks every photo, and sends to every other" {
  steps = Set.of(steps_of(Plan { devices: 3, photos: 2 })
    .filter(step => { step is :pick(_, _) | :unpick(_, _) | :send(_, _) }))

  var expected = Set<Step>()
  for id in 0..3 {
    for photo in ["IMG_0001", "IMG_0002"] {
      expected.extend([:pick(id, photo), :unpick(id, photo)])
    }

    expected.extend([:send(id, (id + 1) % 3), :send(id, (id + 2) % 3)])
  }

  expect steps == expected
}

test "enrollments and retirements are spread over the run, even if the studio is mostly away" {
  faults = each(0, 100)
  steps = steps_of(Plan { enroll: 4, retire: 4, crashes: faults, offline: faults, loss: 100 })
  for quarter in steps.chunks(steps.size.ceil_div(4)) {
    expect quarter.count(step => step is :enroll(_)) == 1
    expect quarter.count(step => step is :retire(_)) == 1
  }
}

test "newcomers and retired devices pick, unpick and send, and only some refuse the retired" {
  var network = Network.new(4), kinds = Set<Text>()
  for step in steps_of(Plan { enroll: 3, retire: 3 }) {
    if step is :pick(id, _) | :unpick(id, _) | :send(id, _) {
      verb = if step is :pick(_, _) {
        "picks"
      } else if step is :unpick(_, _) {
        "unpicks"
      } else {
        "sends"
      }

      if id >= 4 { kinds.add("newcomer {verb}") }
      if network.statuses[id].is_retired { kinds.add("retired {verb}") }
    }

    if step is :send(_, to) and network.statuses[to].is_retired { kinds.add("sent to retired") }
    is_from_retired =
      step is :deliver(id) and network.statuses[network.in_flight[id].from].is_retired
    :carried(receipt) = step.run(edit network) else continue
    if is_from_retired and receipt.delivery is :arrived { kinds.add("retired is heard") }
    if receipt.delivery is :refused { kinds.add("retired is refused") }
  }

  expect kinds.keys().sorted() == [
    "newcomer picks", "newcomer sends", "newcomer unpicks", "retired is heard",
    "retired is refused", "retired picks", "retired sends", "retired unpicks", "sent to retired",
  ]
}

test "a run has just the enrollments and retirements that it asks for, however short it is" (
  plan: Plan,
  scale: Scale,
) {
  short = scale.apply_to(plan)
  steps = steps_of(short)
  settle = steps.find(:settle) else panic("every run settles")
  expect steps[..settle].count(step => step is :enroll(_)) == short.enroll
  expect steps[..settle].count(step => step is :retire(_)) == short.retire
}

fn Network.enrolled_devices(self) -> List<Device> {
  @devices.filter(device => not @statuses[device.id].is_retired)
}

test "every step can happen, and the run ends with all caught up" (plan: Plan, scale: Scale) {
  var network = Network.new(scale.devices)
  for step in steps_of(scale.apply_to(plan)) { _ = step.run(edit network) }
  expect network.in_flight.is_empty()
  for device in network.enrolled_devices() {
    expect device.favorites() == network.devices[0].favorites()
    expect device.ledger.tombstones.is_empty()
  }
}

// Plays a run up to and including its settle. Returns the network, and the steps that are left.
fn run_until_settled(plan: Plan) -> (Network, List<Step>) {
  var network = Network.new(plan.devices), steps = steps_of(plan)
  settle = steps.find(:settle) else panic("every run settles")
  rest = steps.split_off(settle + 1)
  for step in steps { _ = step.run(edit network) }
  (network, rest)
}

test "whatever is in flight after the last tick arrives once every tombstone is gone" (
  plan: Plan,
  scale: Scale,
) {
  short = scale.apply_to(plan)
  (network, rest) = run_until_settled(short)
  expect network.statuses.all(status => status.is_reachable())
  expect network.enrolled_devices().all(device => device.ledger.tombstones.is_empty())
  expect rest == network.in_flight.keys().sorted().map(id => Step.deliver(id)) + [Step.show]

  // No message can arrive in the tick that it was sent in, so this one at least is left.
  steady = Plan { ..short, crashes: 0, offline: 0, retire: 0 }
  if short.devices > 1 and short.ticks > 0 {
    expect run_until_settled(steady).1.has(:deliver(short.ticks))
  }
}

test "the usual run ends with old messages that carry picks whose tombstones are gone" {
  (network, _) = run_until_settled(Plan { seed: each(1, 2, 3, 4, 5) })
  expect network.devices.all(device => device.ledger.tombstones.is_empty())
  expect network.in_flight.any(
    (_, late) => not network.devices[late.to].stale_picks(late).is_empty()
  )
}
