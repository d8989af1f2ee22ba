import random

type PointCount = Int where 2 <= it <= 60

test "the cut is the one that the library's maximum flow gives" (seed: u64, count: PointCount) {
  var rng = random.new(seed)
  for edges_per_point in 1..=5 {
    edges = List.filled_by(edges_per_point * count, _ => (rng.below(count), rng.below(count)))

    // Small capacities make many cuts cost the same.
    capacities = edges.map(_ => if rng.chance(0.3) { u32.max_value() } else { u32(rng.below(4)) })
    network = Network.from_edges(count, edges) else panic("every edge joins two points")
    expect source_side(count, edges, capacities, 0, 1)
      == network.max_flow(0, 1, capacities).is_source_side
  }
}
