// Finds a minimum cut, by pushing and relabeling.
//
// `graph` has a maximum flow, but it follows one path at a time. Nested branches make thousands of
// paths along one long chain, and this carries all of their flow along it in one go.
import graph { Network }

// `lanes` has two for each of the given edges: `2 * e` runs against edge `e`, and `2 * e + 1` with
// it. The flow goes backward, from the sink to the source, which gives the smallest source side.
type Flood {
  lanes: Network,
  source: Size,
  room: List<Int>,    // For each lane.
  excess: List<Int>,  // For each point, the flow that has yet to go on.
  // For each point, at most its distance from the source. With no way there, it's `excess.size`.
  heights: List<Int> = [],
}

// Returns whether each point is on the source's side. Of the cheapest cuts, it's the one with the
// fewest points there.
pub fn source_side(
  point_count: Size,
  edges: [(Int, Int)],
  capacities: [u32],
  source: Size,
  sink: Size,
) -> List<Bool> {
  require source != sink, capacities.size == edges.size

  var pairs = List<(Int, Int)>(), room = List<Int>(), excess = List.filled(point_count, 0)
  for index, (from, to) in edges {
    capacity = Int(capacities[index])
    flow = if to == sink { capacity } else { 0 }
    pairs.extend([(to, from), (from, to)])
    room.extend([capacity - flow, flow])
    excess[from] += flow
  }

  lanes = Network.from_edges(point_count, pairs) else panic("every edge joins two points")
  var flood = Flood { lanes, source, room, excess }
  loop {
    points = flood.survey()
    if points.all(point => flood.excess[point] == 0) { break }
    flood.drain(points.reversed())
  }

  flood.heights.map(height => height < point_count)
}

// Makes the heights exact. Returns the other points that have a way to the source, nearest first.
fn Flood.survey(edit self) -> List<Int> {
  cut_off = @excess.size
  @heights = List.filled(cut_off, cut_off)
  @heights[@source] = 0
  var found: List<Int> = [@source], done = 0
  while found.get(done) is some(point) {
    done += 1
    lanes = @lanes.out_edges(point)
    for index, other in @lanes.successors(point) {
      if @heights[other] == cut_off and @room[lanes[index] ^ 1] > 0 {
        @heights[other] = @heights[point] + 1
        found.push(other)
      }
    }
  }

  found.split_off(1)
}

// The heights go stale as lanes fill up, so they're surveyed after this many looks at each lane.
const looks_per_survey = 2

// Moves the excess downhill. The furthest points go first, so it gathers as it goes down a chain.
fn Flood.drain(edit self, take queue: List<Int>) {
  cut_off = @excess.size

  // A point with thousands of lanes may get its excess back each time, so it goes on where it was.
  var next_lane = List.filled(cut_off, 0), done = 0, looks = 0
  while looks < looks_per_survey * @room.size and queue.get(done) is some(point) {
    done += 1
    if @excess[point] == 0 or @heights[point] == cut_off or point == @source { continue }

    (lanes, others) = (@lanes.out_edges(point), @lanes.successors(point))
    for index in next_lane[point]..lanes.size {
      (lane, other) = (lanes[index], others[index])
      looks += 1
      if @room[lane] == 0 or @heights[other] >= @heights[point] { continue }

      amount = min(@excess[point], @room[lane])
      if @excess[other] == 0 { queue.push(other) }
      @room[lane] -= amount
      @room[lane ^ 1] += amount
      @excess[point] -= amount
      @excess[other] += amount
      if @excess[point] == 0 {
        next_lane[point] = index
        break
      }
    }

    if @excess[point] > 0 {
      @raise(point)
      next_lane[point] = 0
      queue.push(point)
    }
  }
}

// Lifts a point to just above the lowest that it has room to send to.
fn Flood.raise(edit self, point: Int) {
  var height = @excess.size
  lanes = @lanes.out_edges(point)
  for index, other in @lanes.successors(point) {
    if @room[lanes[index]] > 0 { height = min(height, @heights[other] + 1) }
  }

  @heights[point] = height
}
