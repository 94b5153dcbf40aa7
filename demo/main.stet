// A carrier links London to Paris. Its two Channel cables land on different beaches, and look
// independent on a map, but they leave London through the same trench. Later it goes on to Lyon,
// and finds that its buildings can fail too.

import riskpaths { Network, Route }

fn cables() -> Network {
  var network = Network()
  network.add_group("Kent trench", 4)
  network.add_group("Channel anchors", 3)
  network.add_group("North Sea trawlers", 9)
  network.add_group("Paris sewer", 1)
  network.add_group("Somme floods", 2)

  network.add_edge("London", "Dover", ["Kent trench"])
  network.add_edge("London", "Folkestone", ["Kent trench"])
  network.add_edge("Dover", "Calais", ["Channel anchors"])
  network.add_edge("Folkestone", "Boulogne", ["Channel anchors", "Kent trench"])
  network.add_edge("Calais", "Paris", ["Paris sewer"])
  network.add_edge("Boulogne", "Paris", ["Somme floods", "Paris sewer"])
  network
}

fn describe(route: Route) -> Text { "{route.nodes.join(" - ")} (exposure {route.exposure})" }

fn report(network: Network, from: Str, to: Str) {
  match riskpaths.least_exposed_route(network, from, to, budget: 1000) {
    :proven(route) => Console.print("  Least exposed: {describe(route)}")
    :unproven(route) => Console.print("  Best so far: {describe(route)}")
    :impossible => Console.print("  There's no route.")
  }

  for cause in riskpaths.single_causes(network, from, to) else [] {
    match cause {
      :group(name) => Console.print("  Single cause: {name}")
      :node(name) => Console.print("  Single cause: the site at {name}")
      :edge(number) => {
        edge = network.edges[number]
        Console.print("  Single cause: the cable from {edge.from} to {edge.to}")
      }
    }
  }

  answer = riskpaths.least_shared_pair(network, from, to, budget: 1000)
  :proven(pair) | :unproven(pair) = answer else {
    Console.print("  There's no backup.")
    return
  }

  Console.print("  Main: {describe(pair.main)}")
  Console.print("  Backup: {describe(pair.backup)}")
  if pair.is_independent() {
    Console.print("  They're independent.")
  } else if pair.is_independent_but_for_ends() {
    Console.print("  They're independent but for their ends: {pair.end_groups.join(", ")}.")
  } else {
    Console.print("  They share a risk of {pair.shared_risk}.")
    for node in pair.shared_nodes { Console.print("  Both go through {node}.") }
    if answer is :unproven(_) { Console.print("  A larger budget may find a better pair.") }
  }
}

fn main() {
  var network = cables()
  Console.print("Today:")
  report(network, "London", "Paris")

  network.add_edge("London", "Ostend", ["North Sea trawlers"])
  network.add_edge("Ostend", "Paris")
  Console.print("With a cable through Ostend:")
  report(network, "London", "Paris")

  network.add_edge("Paris", "Lyon")
  network.add_edge("Paris", "Lyon")
  network.mark_node("Paris")
  network.add_group("Thames floods", 2)
  network.tag_node("London", "Thames floods")
  Console.print("On to Lyon, when Paris can fail and London can flood:")
  report(network, "London", "Lyon")

  network.add_edge("Ostend", "Lyon")
  Console.print("With a cable that goes round Paris:")
  report(network, "London", "Lyon")
}
