import ./bench/cables
import ./reach

test "a trunk's causes come in the same order, however they were declared" {
  for seed in 0..40 {
    expected = ducts_in_order(cables.in_order(60), seed)
    expect (seed, ducts_in_order(cables.shuffled(60, seed), seed)) == (seed, expected)
  }
}

fn ducts_in_order(declared: [Int], seed: Int) -> List<Int> {
  layout = Layout(cables.trunk_beside_cables(declared, seed), "from", "to")
  path = reach.shortest_path(layout, []) else panic("there's a trunk")
  causes_in_order(layout, path).filter_map(cause => declared.get(cause))
}
