// The words that each Problem is shown in, and which one a call with several faults gets.

import riskpaths
import ./helpers { network_of, refusal }

test "a bad group is refused for its name before its weight" {
  var network = network_of([("flood", Int.max_value())], [])
  expect refusal(() => network.add_group("flood", -1))
    == "there's already a risk group called \"flood\""
  expect refusal(() => network.add_group("luck", -1))
    == "the risk group \"luck\" has a negative weight"
  expect refusal(() => network.add_group("fire", 1))
    == "with \"fire\", the weights add up to more than 2^63 - 1"
}

test "a question is refused for its start before its destination" {
  network = network_of([], ["AZ"])
  reason = "there's no node called \"X\""
  expect refusal(() => riskpaths.least_exposed_route(network, "X", "Y", 0)) == reason
  expect refusal(() => riskpaths.least_exposed_route_until(network, "X", "Y", () => true)) == reason
  expect refusal(() => riskpaths.least_shared_pair(network, "X", "Y", 0)) == reason
  expect refusal(() => riskpaths.least_shared_pair_until(network, "X", "Y", () => true)) == reason
  expect refusal(() => riskpaths.single_causes(network, "X", "Y")) == reason
}

test "a tag is refused for its edge before its group" {
  var network = network_of([], ["AZ"])
  expect refusal(() => network.tag_edge(5, "fire")) == "there's no edge number 5"
}
