// What Layout.new has listed so far: all that comes before `done`, and the causes in `begun` for
// that one.

part of layouts

spec fn lists_link_causes(
  network: Network,
  from: Str,
  to: Str,
  sites: Set<Text>,
  pairs: [(Size, Size)],
  done: Int,
  begun: [Size],
) -> Bool {
  every link: Size {
    every cause: Size {
      pairs.has((link, cause))
        == if link == done {
          begun.has(cause)
        } else {
          link < done and is_cause_in(network, from, to, sites, link, cause)
        }
    }
  }
}

spec fn lists_node_arcs(
  network: Network,
  sites: Set<Text>,
  pairs: [(Size, Size)],
  done: Int,
) -> Bool {
  pairs.all_distinct(pair => pair.1)
    and (every (_, arc) in pairs { arc < done })
    and every node: Size {
      every arc: Size {
        pairs.has((node, arc))
          == (arc < done
            and is_arc_in(network, sites, arc)
            and node == tail_in(network, sites, arc))
      }
    }
}

spec fn lists_cause_arcs(
  network: Network,
  from: Str,
  to: Str,
  sites: Set<Text>,
  pairs: [(Size, Size)],
  done: Int,
  begun: [Size],
) -> Bool {
  every cause: Size {
    every arc: Size {
      pairs.has((cause, arc))
        == if arc == done {
          begun.has(cause)
        } else {
          arc < done
            and is_arc_in(network, sites, arc)
            and is_cause_in(network, from, to, sites, arc / 2, cause)
        }
    }
  }
}

// Where path_by has got to after going back along this many arcs.
spec fn traced_to(layout: Layout, arcs: [Int], count: Int) -> Int {
  if 0 < count <= arcs.size { layout.tail_of(arcs[count - 1]) } else { layout.goal }
}
