// These go through a whole Simulation, so they also test pick_log.stet, tally.stet and
// summary.stet.
import ./chaos { DeviceCount }
import ./scale { Scale }
import ./summary { summarize }

fn after_steps(devices: DeviceCount, steps: [Step]) -> Simulation {
  var simulation = Simulation.new(Plan { devices })
  for step in steps { simulation.take_step(step) }
  simulation
}

test "devices that differ, or still hold a tombstone, haven't converged" {
  var simulation = after_steps(2, [:pick(0, "veil")])
  expect not simulation.has_converged()
  expect summarize(simulation)[5..] == [
    "THE DEVICES DID NOT CONVERGE",
    "studio: veil",
    "client1: no favorites",
    "client1 lacks pick studio:1 of veil",
  ]

  simulation.take_step(:unpick(0, "veil"))
  expect not simulation.has_converged()

  simulation.take_step(:settle)
  expect simulation.has_converged() and simulation.tally.most_tombstones == 1
}

// The devices can't go wrong, so these tests stand in for a fault by going behind the simulation's
// back.
test "devices that have all lost a pick haven't converged, even if the photo is still a favorite" {
  var simulation = after_steps(2, [:pick(0, "veil")])
  _ = simulation.network.unpick(0, "veil")
  simulation.take_step(:pick(1, "veil"))
  simulation.take_step(:settle)
  expect not simulation.has_converged()
  expect summarize(simulation)[5..] == [
    "THE DEVICES DID NOT CONVERGE",
    "studio: veil",
    "client1: veil",
    "studio lacks pick studio:1 of veil",
    "client1 lacks pick studio:1 of veil",
  ]
}

test "devices that have all got a removed pick back haven't converged" {
  var simulation = after_steps(2, [:pick(0, "veil"), :settle])
  before = simulation.network
  simulation.take_step(:unpick(1, "veil"))
  simulation.network = before
  expect not simulation.has_converged()
  expect summarize(simulation)[5..] == [
    "THE DEVICES DID NOT CONVERGE",
    "studio: veil",
    "client1: veil",
    "studio shouldn't have pick studio:1 of veil",
    "client1 shouldn't have pick studio:1 of veil",
  ]
}

test "a pick that beat a simultaneous removal is expected on every device" {
  simulation =
    after_steps(2, [:pick(0, "veil"), :settle, :pick(0, "veil"), :unpick(1, "veil"), :settle])
  expect simulation.has_converged()
  expect summarize(simulation)[5..]
    == ["All devices agree on 1 favorite, and no tombstones are left.", "  veil"]
}

test "a retired device's changes count just if they have reached one that is still enrolled" {
  (ending, favorites) = each<(List<Step>, List<Text>)>(
    ([], ["veil"]),
    ([:sync(2, 1)], ["cake"]),
    ([:sync(2, 1), :retire(1)], ["veil"]),
    ([:sync(2, 1), :sync(1, 0), :retire(1)], ["cake"]),
  )
  start: List<Step> = [:pick(0, "veil"), :settle, :retire(2), :unpick(2, "veil"), :pick(2, "cake")]
  simulation = after_steps(3, start + ending + [Step.settle])
  expect simulation.has_converged()
    and simulation.log.right_picks(simulation.network).values() == favorites
  expect summarize(simulation)[5]
    == "All enrolled devices agree on 1 favorite, and have no tombstones left."
}

test "a pick stays removed if either of two removals counts" {
  simulation = after_steps(3, [
    :pick(0, "veil"),
    :settle,
    :unpick(1, "veil"),
    :unpick(2, "veil"),
    :retire(each(1, 2)),
    :settle,
  ])
  expect simulation.has_converged() and simulation.log.right_picks(simulation.network).is_empty()
}

test "a retired device's pick is expected everywhere once one enrolled device has it" {
  simulation = after_steps(3, [:retire(2), :pick(2, "veil"), :sync(2, 1)])
  expect summarize(simulation)[5..] == [
    "THE DEVICES DID NOT CONVERGE",
    "studio: no favorites",
    "client1: veil",
    "client2 (retired): veil",
    "studio lacks pick client2:1 of veil",
  ]
}

test "a refusal isn't an arrival, and ignores no stale pick" {
  simulation = after_steps(3, [
    :pick(2, "veil"),
    :send(2, 0),
    :send(2, 0),
    :repeat(1),
    :unpick(0, "veil"),
    :retire(2),
    :deliver(1),
    :repeat(2),
    :deliver(2),
  ])
  expect summarize(simulation)[1] == "messages:    2 sent, 1 lost, 0 repeated"
  expect summarize(simulation)[3] == "stale picks: 0 ignored"
}

test "every made-up run converges" (plan: Plan, scale: Scale) {
  expect Simulation.run(scale.apply_to(plan)).has_converged()
}

test "the summary's verdict is true of each device that it speaks for" (plan: Plan, scale: Scale) {
  short = scale.apply_to(plan)
  simulation = Simulation.run(short)
  verdict = summarize(simulation)[5]
  favorites = summarize(simulation)[6..].map(line => "{line.trim()}")
  for id, device in simulation.network.devices {
    if verdict.starts_with("All enrolled") and simulation.network.statuses[id].is_retired {
      continue
    }

    expect device.favorites() == favorites and device.ledger.tombstones.is_empty()
  }

  count = if favorites.size == 1 { "1 favorite" } else { "{favorites.size} favorites" }
  expect verdict
    == if short.retire == 0 {
      "All devices agree on {count}, and no tombstones are left."
    } else {
      "All enrolled devices agree on {count}, and have no tombstones left."
    }
}

test "the summary's counts of messages are what their recipients saw" (plan: Plan, scale: Scale) {
  short = scale.apply_to(plan)
  var network = Network.new(short.devices), arrivals = List<Int>()
  short.for_each_step(step => {
    if step is :send(_, _) { arrivals.push(0) }
    if step is :deliver(id) | :repeat(id) {
      message = network.in_flight[id]
      is_refused = network.devices[message.to].retired.has(message.from)
      if network.statuses[message.to].is_reachable() and not is_refused { arrivals[id - 1] += 1 }
    }

    _ = step.run(edit network)
  })

  lost = arrivals.count(times => times == 0)
  repeated = arrivals.sum(times => max(times - 1, 0))
  expect summarize(Simulation.run(short))[1]
    == "messages:    {arrivals.size} sent, {lost} lost, {repeated} repeated"
}

test "while every message is lost, no tombstone goes" {
  simulation = Simulation.run(Plan { devices: 2, photos: 1, loss: 100 })
  expect simulation.tally.most_tombstones * 2 >= simulation.tally.removals > 0
  expect simulation.has_converged()
}

test "a message that arrived once is neither lost nor repeated, whatever became of its copy" {
  simulation = after_steps(2, [:send(0, 1), :repeat(1), :lose(1)])
  expect summarize(simulation)[1] == "messages:    1 sent, 0 lost, 0 repeated"
}
