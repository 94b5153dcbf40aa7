import random
import ./bench/cables
import ./bench/samples
import ./reach
import ./tests/model

test "a merged gap is parted by the same failed causes as its layout" {
  do_nodes_fail = each(false, true)
  var parted_count = 0, crossed_count = 0
  for seed in 0..300 {
    var network = model.strip(seed, 20, 12), rng = random.new(seed)
    if do_nodes_fail { network = model.with_failing_nodes(network, seed) }
    layout = Layout(network, "0", "19")
    failed = List<Size>.filled_by(4, _ => rng.below(12))
    is_closed = layout.closed_arcs(failed)
    gap = Gap(layout, []).merge_two_way(is_closed).merge_one_way(is_closed)
    for count in 0..=failed.size {
      can_cross = gap.can_be_crossed(layout.closed_arcs(failed[..count]))
      expect (seed, can_cross) == (seed, reach.shortest_path(layout, failed[..count]) is not none)
      if can_cross { crossed_count += 1 } else { parted_count += 1 }
    }
  }

  expect parted_count >= 200 and crossed_count >= 200
}

test "long cables shrink to the one duct that has failed" {
  (is_one_way, are_marked) = (each(false, true), each(false, true))
  ducts = cables.in_order(100)
  var network = cables.with_ducts(ducts)
  _ = cables.lay(edit network, "a", "from", "to", ducts, is_one_way)
  _ = cables.lay(edit network, "b", "from", "to", ducts + ducts.reversed(), is_one_way)
  _ = cables.lay(edit network, "c", "from", "nowhere", ducts, is_one_way)
  if are_marked { network = samples.with_every_node_marked(network) }
  layout = Layout(network, "from", "to")
  is_closed = layout.closed_arcs([40])
  gap = Gap(layout, []).merge_two_way(is_closed).merge_one_way(is_closed).merge_two_way(is_closed)
  expect gap.size() <= 12 and not gap.can_be_crossed(is_closed) and gap.can_be_crossed([])
}
