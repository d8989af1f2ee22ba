// Finds a minimum cut, by pushing and relabeling.
//
// `graph` has a maximum flow, but it follows one path at a time. Nested branches make thousands of
// paths along one long chain, and this carries all of their flow along it in one go.
import graph { Network }

// `lanes` has two for each of the given edges: `2 * e` runs against edge `e`, and `2 * e + 1` with
// it. The flow goes backward, from the sink to the source, which gives the smallest source side.
type Flood {
  lanes: Network,
  source: Size,
  room: List<Int>,    // For each lane.
  excess: List<Int>,  // For each point, the flow that has yet to go on.
  // For each point, at most its distance from the source. With no way there, it's `excess.size`.
  heights: List<Int> = [],
}

// Returns whether each point is on the source's side. Of the cheapest cuts, it's the one with the
// fewest points there.
pub fn source_side(
  point_count: Size,
  edges: [(Int, Int)],
  capacities: [u32],
  source: Size,
  sink: Size,
) -> List<Bool> {
  require source != sink, capacities.size == edges.size

  var pairs = List<(Int, Int)>(), room = List<Int>(), excess = List.filled(point_count, 0)
  for index, (from, to) in edges {
    capacity = Int(capacities[index])
    flow = if to == sink { capacity } else { 0 }
    pairs.extend([(to, from), (from, to)])
    room.extend([capacity - flow, flow])
    excess[from] += flow
  }

  lanes = Network.from_edges(point_count, pairs) else panic("every edge joins two points")
  var flood = Flood { lanes, source, room, excess }
  loop {
    points = flood.survey()
    if points.all(point => flood.excess[point] == 0) { break }
    flood.drain(points.reversed())
  }

  flood.heights.map(height => height < point_count)
}

// Makes the heights exact. Returns the other points that have a way to the source, nearest first.
fn Flood.survey(edit self) -> List<Int> {
  cut_off = @excess.size
  @heights = List.filled(cut_off, cut_off)
  @heights[@source] = 0
  var found: List<Int> = [@source], done = 0
  while found.get(done) is some(point) {
    done += 1
    lanes = @lanes.out_edges(point)
    for index, other in @lanes.successors(point) {
      if @heights[other] == cut_off and @room[lanes[index] ^ 1] > 0 {
        @heights[other] = @heights[point] + 1
        found.push(other)
      }
    }
  }

  found.split_off(1)
}

// The heights go stale as lanes fill up, so they're surveyed after this many looks at each lane.
const looks_per_survey = 2

// Moves the excess downhill. The furthest points go first, so it gathers as it goes down a chain.
fn Flood.drain(edit self, take queue: List<Int>) {
  cut_off = @excess.size
  var done = 0, looks = 0
  while looks < looks_per_survey * @room.size and queue.get(done) is some(point) {
    done += 1
    if @excess[point] == 0 or @heights[point] == cut_off or point == @source { continue }

    var lowest = cut_off - 1
    lanes = @lanes.out_edges(point)
    looks += lanes.size
    for index, other in @lanes.successors(point) {
      lane = lanes[index]
      amount = min(@excess[point], @room[lane])
      if amount == 0 { continue }
      if @heights[other] >= @heights[point] {
        lowest = min(lowest, @heights[other])
        continue
      }

      if @excess[other] == 0 { queue.push(other) }
      @room[lane] -= amount
      @room[lane ^ 1] += amount
      @excess[point] -= amount
      @excess[other] += amount
    }

    if @excess[point] > 0 {
      @heights[point] = lowest + 1
      queue.push(point)
    }
  }
}
