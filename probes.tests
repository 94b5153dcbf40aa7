import ./bench/cables
import ./networks { Network }
import ./tests/model

// Takes a step at a time, with every cause as a suspect, and compares the probe with failing each
// in turn. Returns how many are cuts.
fn check_cuts(network: Network, from: Str, to: Str, failed: [Size]) -> Int {
  layout = Layout(network, from, to)
  suspects = List<Size>.filled_by(layout.cause_count(), cause => cause)
  cuts = suspects.filter(cause => reach.shortest_path(layout, failed + [cause]) is none)
  var probe = Probe(layout, failed, suspects)
  while not probe.is_done() {
    probe.step(layout)
    expect probe.cuts == cuts.first_items(probe.cuts.size)
  }

  expect probe.cuts == cuts
  cuts.size
}

test "a probe finds the causes whose failure leaves no path, in order, and never any other" {
  (do_nodes_fail, has_one_failed) = (each(false, true), each(false, true))
  var cut_count = 0
  for seed in 0..150 {
    var network = model.strip(seed, 20, 8)
    if do_nodes_fail { network = model.with_failing_nodes(network, seed) }
    cut_count += check_cuts(network, "0", "19", if has_one_failed { [seed % 8] } else { [] })
  }

  expect cut_count >= 100
}

test "a probe with no suspects is done at once" {
  layout = Layout(cables.side_cables(9, 0), "from", "to")
  expect Probe(layout, [], []).is_done()
}
