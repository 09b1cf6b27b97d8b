// Proves that tombstones go even if some devices never meet, and only single messages get through.
// The program doesn't call this module.
import ./network { Network, has_spread, takes_in_nothing, two_rounds_clear_the_tombstones }
import ./version { DeviceId }

// Messages pass along a route that takes in just the enrolled devices, and back again, twice. A
// route may visit a device more than once, so there is one whenever they can all reach each other
// somehow.
pub fn any_route_clears_the_tombstones(edit network: Network, route: [DeviceId]) {
  proved require network.is_all_reachable() and takes_in_everyone(route, network)
  claim succeeds and network.has_no_tombstones()
  claim identical(network.history, (old network).history)

  // Each has also seen every pick and removal that counts.
  claim network.is_caught_up()

  spec start = network
  there_and_back(edit network, route)
  spec middle = network
  there_and_back(edit network, route)
  proof two_rounds_clear_the_tombstones(start, middle, network)
}

spec fn takes_in_everyone(route: [DeviceId], network: Network) -> Bool {
  (every id in route { network.is_enrolled(id) })
    and (every id in 0..network.devices.size { not network.is_enrolled(id) or route.has(id) })
    and (every at in 1..route.size { route[at - 1] != route[at] })
}

fn there_and_back(edit network: Network, route: [DeviceId]) {
  proved require network.is_all_reachable() and takes_in_everyone(route, network)
  spec start = old network
  claim succeeds and has_spread(start, network)
  claim identical(network.history, start.history) and identical(network.statuses, start.statuses)

  if route.is_empty() { return }
  pass_along(edit network, route)
  spec middle = network
  pass_along(edit network, route.reversed())
  prove every id in route {
    network.devices[id].has_heard(middle.devices[route[route.size - 1]])
  }
}

fn pass_along(edit network: Network, route: [DeviceId]) {
  proved require network.is_all_reachable() and route.size > 0
  proved require every id in route { network.is_enrolled(id) }
  proved require every at in 1..route.size { route[at - 1] != route[at] }
  spec start = old network
  claim succeeds and takes_in_nothing(start, network)
  claim identical(network.history, start.history) and identical(network.statuses, start.statuses)
  claim every id in route { network.devices[id].has_heard(start.devices[route[0]]) }
  claim every id in route {
    network.devices[route[route.size - 1]].has_heard(start.devices[id])
  }

  for at in 1..route.size {
    invariant every id in 0..start.devices.size { network.devices[id].has_heard(start.devices[id]) }
    invariant every done in 0..at {
      network.devices[route[done]].has_heard(start.devices[route[0]])
    }

    invariant every done in 0..at {
      network.devices[route[at - 1]].has_heard(start.devices[route[done]])
    }

    pass_on(edit network, route[at - 1], route[at])
  }
}

fn pass_on(edit network: Network, from: DeviceId, to: DeviceId) {
  proved require network.is_all_reachable()
  proved require network.is_enrolled(from) and network.is_enrolled(to) and from != to
  spec start = old network
  claim succeeds and network.devices[to].has_heard(start.devices[from])
  claim takes_in_nothing(start, network)
  claim every id in 0..start.devices.size { network.devices[id].has_heard(start.devices[id]) }
  claim identical(network.history, start.history) and identical(network.statuses, start.statuses)

  message = network.send(from, to)
  _ = network.deliver_copy(message)
}
