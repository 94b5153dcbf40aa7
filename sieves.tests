import ./bench/cables
import ./networks { Network }
import ./reach
import ./tests/model

// Gives the sieve a little work at a time, with every cause as a suspect, and compares it with
// failing each in turn. Returns how many are cuts.
fn check_cuts(network: Network, from: Str, to: Str, failed: [Size]) -> Int {
  layout = Layout(network, from, to)
  suspects = List<Size>.filled_by(layout.cause_count(), cause => cause)
  cuts = Set.of(suspects.filter(cause => reach.shortest_path(layout, failed + [cause]) is none))
  var sieve = Sieve(failed, suspects), total = 0
  while not sieve.is_done() {
    total += 100
    sieve.work_until(layout, total)
    expect cuts.has_all(sieve.cuts)
  }

  expect sieve.cuts == cuts
  cuts.size
}

test "a sieve finds the causes whose failure leaves no path, and never any other" {
  (do_nodes_fail, has_one_failed) = (each(false, true), each(false, true))
  var cut_count = 0
  for seed in 0..150 {
    var network = model.strip(seed, 20, 8)
    if do_nodes_fail { network = model.with_failing_nodes(network, seed) }
    cut_count += check_cuts(network, "0", "19", if has_one_failed { [seed % 8] } else { [] })
    cut_count += check_cuts(model.small_network_with(do_nodes_fail, seed), "0", "end", [])
  }

  expect cut_count >= 500
}

test "a sieve finds the cuts beside cables that lead anywhere" {
  for seed in 0..100 {
    expect check_cuts(cables.side_cables(9, seed), "from", "to", []) >= 9
  }
}

test "a sieve that's given no work does none" {
  layout = Layout(cables.side_cables(9, 0), "from", "to")
  var sieve = Sieve([], [0])
  sieve.work_until(layout, 0)
  expect not sieve.is_done() and sieve.cuts.is_empty()
}
