// The nodes, edges and risk groups that the user describes.

// A link between two nodes. It fails when any of its groups does, and it can also fail by itself.
pub data Edge { from: Text, to: Text, groups: List<Text>, is_one_way: Bool }

// Edges are numbered from 0 in the order that they were added. Nothing is ever removed, so a
// number stays valid.
pub type Network {
  pub readonly nodes: Set<Text>,
  pub readonly edges: List<Edge>,
  pub readonly weights: Map<Text, Int>,
  // A node fails when any of its groups does. One that's in no group has no entry.
  pub readonly node_groups: Map<Text, Set<Text>>,
  // The nodes that can also fail by themselves.
  pub readonly marked_nodes: Set<Text>,
  // This is kept so that a weight can be refused before any sum of weights could overflow.
  total_weight: Int,
}
  claim every _, weight in @weights { weight >= 0 }
  claim every edge in @edges {
    every group in edge.groups { @weights.has(group) }
  }
  claim every edge in @edges { @nodes.has(edge.from) and @nodes.has(edge.to) }
  claim every node, groups in @node_groups {
    @nodes.has(node) and every group in groups { @weights.has(group) }
  }
  claim every node in @marked_nodes { @nodes.has(node) }
  claim @total_weight == @weights.values().sum()

pub type Problem =
  | unknown_node(Text)
  | unknown_edge(Int)
  | unknown_group(Text)
  | duplicate_group(Text)
  | negative_weight(Text)
  | total_weight_overflows(Text)

Problem is Shown {
  fn text(self) -> Text {
    match self {
      :unknown_node(name) => "there's no node called \"{name}\""
      :unknown_edge(number) => "there's no edge number {number}"
      :unknown_group(name) => "there's no risk group called \"{name}\""
      :duplicate_group(name) => "there's already a risk group called \"{name}\""
      :negative_weight(name) => "the risk group \"{name}\" has a negative weight"
      :total_weight_overflows(name) => "with \"{name}\", the weights add up to more than 2^63 - 1"
    }
  }
}

pub fn Network.new() -> Network {
  claim result.nodes.is_empty() and result.edges.is_empty() and result.weights.is_empty()
  claim result.node_groups.is_empty() and result.marked_nodes.is_empty()

  Network {
    nodes: Set(),
    edges: [],
    weights: Map(),
    node_groups: Map(),
    marked_nodes: Set(),
    total_weight: 0,
  }
}

// Declares a risk group. A route that touches it pays its weight once.
pub fn Network.add_group(edit self, name: Str, weight: Int) fails Problem {
  claim fails == (old @weights.has(name) or weight < 0 or old @total_weight + weight >= 1 << 63)
  claim if succeeds { @weights.get(name) == weight } else { identical(self, old self) }
  claim every other: Text {
    other == name or @weights.get(other) == (old @weights).get(other)
  }

  claim identical(self, Network { ..old self, weights: @weights, total_weight: @total_weight })

  if @weights.has(name) { fail :duplicate_group(name) }
  if weight < 0 { fail :negative_weight(name) }
  @total_weight = @total_weight.checked_add(weight) else fail :total_weight_overflows(name)
  @weights[name] = weight
}

// Adds a node if it's new. Only a node that has no edges needs this.
pub fn Network.add_node(edit self, name: Str) {
  claim every node: Text { @nodes.has(node) == (node == name or (old @nodes).has(node)) }
  claim identical(self, Network { ..old self, nodes: @nodes })

  @nodes.add(name)
}

// Adds an edge, and its nodes if they're new, and returns the edge's number. The groups have to be
// declared first, so that a misspelled one can't make two edges look independent.
pub fn Network.add_edge(
  edit self,
  from: Str,
  to: Str,
  groups: [Str] = [],
  is_one_way: Bool = false,
) -> ignorable Size fails Problem {
  claim fails == groups.any(group => not (old @weights).has(group))
  claim if fails { identical(self, old self) }
  claim identical(self, Network { ..old self, nodes: @nodes, edges: @edges })
  claim if succeeds {
    every node: Text {
      @nodes.has(node) == (node == from or node == to or (old @nodes).has(node))
    }
  }

  claim if succeeds {
    result == old @edges.size and @edges.size == result + 1 and @edges[..result] == old @edges
  }

  claim if succeeds {
    edge = @edges[result]
    edge.from == from
      and edge.to == to
      and edge.is_one_way == is_one_way
      and edge.groups.size == groups.size
      and every i, group in groups { edge.groups[i] == group }
  }

  var tags = List<Text>()
  for group in groups {
    if not @weights.has(group) { fail :unknown_group(group) }
    tags.push(group)
  }

  @nodes.add(from)
  @nodes.add(to)
  @edges.push(Edge { from, to, groups: tags, is_one_way })
  @edges.size - 1
}

// Puts an existing edge in one more group.
pub fn Network.tag_edge(edit self, edge: Int, group: Str) fails Problem {
  claim succeeds == (0 <= edge < old @edges.size and (old @weights).has(group))
  claim if fails { identical(self, old self) }
  claim identical(self, Network { ..old self, edges: @edges })
  claim @edges.size == old @edges.size
  claim every other, before in old @edges {
    after = @edges[other]
    after.groups
        == (if succeeds and other == edge { before.groups + [group] } else { before.groups })
      and (after.from, after.to, after.is_one_way) == (before.from, before.to, before.is_one_way)
  }

  if not 0 <= edge < @edges.size { fail :unknown_edge(edge) }
  if not @weights.has(group) { fail :unknown_group(group) }
  @edges[edge].groups.push(group)
}

// Puts an existing node in one more group. That doesn't mark it.
pub fn Network.tag_node(edit self, name: Str, group: Str) fails Problem {
  claim succeeds == ((old @nodes).has(name) and (old @weights).has(group))
  claim if fails { identical(self, old self) }
  claim identical(self, Network { ..old self, node_groups: @node_groups })
  claim if succeeds {
    every node: Text {
      every each: Text {
        @is_in_group(node, each)
          == ((node == name and each == group) or (old self).is_in_group(node, each))
      }
    }
  }

  if not @nodes.has(name) { fail :unknown_node(name) }
  if not @weights.has(group) { fail :unknown_group(group) }
  @node_groups.get_or_insert(name, Set()).add(group)
}

// Lets an existing node fail by itself, as every edge can.
pub fn Network.mark_node(edit self, name: Str) fails Problem {
  claim succeeds == (old @nodes).has(name)
  claim if fails { identical(self, old self) }
  claim identical(self, Network { ..old self, marked_nodes: @marked_nodes })
  claim if succeeds {
    every node: Text {
      @marked_nodes.has(node) == (node == name or (old @marked_nodes).has(node))
    }
  }

  if not @nodes.has(name) { fail :unknown_node(name) }
  @marked_nodes.add(name)
}

// Nothing can route around a question's own ends, so their marks don't count.
internal fn Network.is_node_cause(self, node: Str, from: Str, to: Str) -> Bool {
  @marked_nodes.has(node) and node != from and node != to
}

internal fn Network.is_end_group(self, group: Str, from: Str, to: Str) -> Bool {
  @is_in_group(from, group) or @is_in_group(to, group)
}

pub fn Network.is_in_group(self, node: Str, group: Str) -> Bool {
  @node_groups.get(node) is some(groups) and groups.has(group)
}
