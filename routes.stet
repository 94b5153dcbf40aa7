// The routes and pairs that the user sees, and the reasons for refusing one that the user lists.

pub data Route {
  // From the start to the destination. Edge i joins node i to node i + 1.
  nodes: List<Text>,
  edges: List<Size>,
  // Each group of its edges and nodes, once, in the order that the groups were declared.
  groups: List<Text>,
  // The total weight of those groups.
  exposure: Int,
}

pub data Pair {
  // A search makes the less exposed of the two its main route.
  main: Route,
  backup: Route,
  // In the order that the main route takes them.
  shared_edges: List<Size>,
  // The marked nodes that both pass through, other than the two ends, in the main route's order.
  shared_nodes: List<Text>,
  // In the order that they were declared.
  shared_groups: List<Text>,
  // The total weight of the shared groups. It can be 0 for a pair that isn't independent.
  shared_risk: Int,
  // The shared groups that the start or the destination is in, which no route can avoid.
  end_groups: List<Text>,
}

pub fn Pair.is_independent(self) -> Bool {
  @shared_edges.is_empty() and @shared_nodes.is_empty() and @shared_groups.is_empty()
}

// It shares nothing but the groups of its two ends. That's so of every independent pair too.
pub fn Pair.is_independent_but_for_ends(self) -> Bool {
  @shared_edges.is_empty() and @shared_nodes.is_empty() and @shared_groups == @end_groups
}

// Why the edges that the user listed are refused, though the network has them all. These aren't
// cases of Problem, since a new case would break each program that matches on every Problem.
pub type RouteProblem =
  | broken_route(Flaw)
  | broken_main(Flaw)
  | broken_backup(Flaw)
  | backup_is_main

// Why a list isn't a route. If several of these apply, it's the first.
pub type Flaw = does_not_join_up | comes_back | goes_wrong_way

RouteProblem is Shown {
  fn text(self) -> Text {
    match self {
      :broken_route(flaw) => "the route's edges {flaw}"
      :broken_main(flaw) => "the main route's edges {flaw}"
      :broken_backup(flaw) => "the backup's edges {flaw}"
      :backup_is_main => "the backup is the same as the main route"
    }
  }
}

// It follows the words "the edges".
Flaw is Shown {
  fn text(self) -> Text {
    match self {
      :does_not_join_up => "don't join up from one end to the other"
      :comes_back => "come back to a node"
      :goes_wrong_way => "go against a one-way edge"
    }
  }
}
