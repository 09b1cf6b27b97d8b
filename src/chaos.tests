import ./network { Network }

fn steps_of(plan: Plan) -> List<Step> {
  var steps = List<Step>()
  plan.for_each_step(step => steps.push(step))
  steps
}

fn verbs_of(plan: Plan) -> Set<Text> {
  roster = plan.roster()
  Set.of(steps_of(plan).map(step => "{step.line(roster).cut(' ').0}"))
}

test "a seed repeats its run" {
  expect steps_of(Plan { seed: 7 }) == steps_of(Plan { seed: 7 })
  expect steps_of(Plan { seed: 7 }) != steps_of(Plan { seed: 8 })
}

test "the usual plan has every fault, and each can be turned off" {
  usual = verbs_of(Plan {})
  expect usual.difference(verbs_of(Plan { loss: 0 })) == Set.of<Text>(["lose"])
  expect usual.difference(verbs_of(Plan { repeats: 0 })) == Set.of<Text>(["repeat"])
  expect usual.difference(verbs_of(Plan { crashes: 0 })) == Set.of<Text>(["crash", "restart"])
  expect usual.difference(verbs_of(Plan { offline: 0 })) == Set.of<Text>(["offline", "online"])
}

// These bounds only keep the test quick.
type FewDevices = DeviceCount where it <= 6
type FewTicks = Size where it <= 400

test "every step can happen, and the run ends with all caught up" (
  plan: Plan,
  devices: FewDevices,
  ticks: FewTicks,
) {
  var network = Network.new(devices)
  for step in steps_of(Plan { ..plan, devices, ticks }) { _ = step.run(edit network) }
  expect network.in_flight.is_empty()
  for device in network.devices {
    expect device.favorites() == network.devices[0].favorites()
    expect device.ledger.tombstones.is_empty()
  }
}
