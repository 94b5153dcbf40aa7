// Times the three queries on networks of several kinds. An argument changes the budget.

import riskpaths { Answer, Network }
import ./samples

fn main() -> u8 {
  budget = Size.of((Env.args().first() else "1000").to_int() else -1) else {
    Log.line("usage: bench [BUDGET]")
    return 2
  }

  report("hazard map 30 x 30", samples.hazard_map(30, 150, 4, 1), budget)
  report("hazard map 100 x 100", samples.hazard_map(100, 150, 12, 1), budget)
  report("scattered grid 15 x 15", samples.scattered_grid(15, 20, 1), budget)
  report("scattered grid 30 x 30", samples.scattered_grid(30, 60, 1), budget)
  report("local mesh of 100", samples.mesh(100, 8, 20, 1), budget)
  report("local mesh of 200", samples.mesh(200, 8, 200, 1), budget)
  report("wide mesh of 1,000", samples.mesh(1000, 1000, 40, 1), budget)
  report("ladder of 100,000", samples.ladder(100_000), budget)
  report("necklace of 250,000", samples.necklace(250_000), budget)
  report("marked grid 100 x 100", samples.with_every_node_marked(samples.plain_grid(100)), budget)
  report(
    "hazard map 100 x 100 with sites",
    samples.with_sites(samples.hazard_map(100, 150, 12, 1), 1),
    budget,
  )
  report(
    "marked necklace of 250,000",
    samples.with_every_node_marked(samples.necklace(250_000)),
    budget,
  )
  0
}

fn report(title: Str, network: Network, budget: Size) {
  Console.print("{title}: {network.edges.size} edges, {network.weights.size} groups")
  timed("route", () => {
    answer = riskpaths.least_exposed_route(network, "from", "to", budget)
    summary(answer, route => "exposure {route.exposure}")
  })

  timed("pair", () => {
    answer = riskpaths.least_shared_pair(network, "from", "to", budget)
    summary(
      answer,
      pair => "shared risk {pair.shared_risk}, exposures {pair.main.exposure} and {pair.backup.exposure}",
    )
  })

  timed(
    "causes",
    () => "{riskpaths.single_causes(network, "from", "to")?.size else panic("it's connected")}",
  )
}

fn timed<E>(label: Str, run: fn() -> Text fails E) fails E {
  start = Clock.monotonic()
  outcome = run()
  took = "{(Clock.monotonic() - start).ms()} ms"
  Console.print("  {label.pad_end(6)} {took.pad_start(9)}  {outcome}")
}

fn summary<T: Owned>(answer: Answer<T>, describe: fn(T) -> Text) -> Text {
  match answer {
    :proven(best) => "{describe(best)}, proven"
    :unproven(best) => "{describe(best)}, unproven"
    :impossible => "impossible"
  }
}
