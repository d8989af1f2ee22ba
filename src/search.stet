// Looks for the times that need the fewest bytes of padding.
//
// A long wait costs little more than a short one, and routes can share one, so it pays to gather
// waits together where registers are spare. Costs like that rule out the usual exact methods. This
// starts from the times that it's given, and shifts nodes for as long as that helps.
import ./delay { Means, Prices }
import ./landing { Arrival, Landing }
import ./timeline { Link, Node }

// What padding in front of an instruction has to work with.
pub data Site {
  means: Means,
  is_fallen_into: Bool,
  last_resort: LastResort? = none,
  is_pinned: Bool = false,  // Its time can't change. All that leads to it is then pinned too.
}

// What untimed code that falls in may do, if a wait is too short to be kept out of its way.
pub type LastResort = run_padding | jump_over

// Returns none if the waits can't be laid out here.
pub fn Site.lay_out(self, arrivals: [Arrival]) -> Landing? {
  if landing.lay_out(arrivals, @is_fallen_into) is some(usual) { return usual }
  has_bypass = (try @last_resort) == :jump_over
  Landing { ..(try landing.lay_out(arrivals, is_fallen_into: false)), has_bypass }
}

// These keep the work in proportion to the program's size. `long_waits` sees beyond them.
const links_per_shift = 200
const max_rounds = 8
const waits_per_node = 3

// Whether the time from the first node to the last may change. If it's fixed, the times that are
// given have to be ones that can be laid out.
pub type Length = free | fixed

type Search {
  nodes: [Node],
  sites: [Site],
  outgoing: List<List<Outlet>>,
  times: List<Int>,
  bytes: List<Int>,  // For the padding in front of each node.
  length: Length,
}

type Outlet { to: Size, link: Link }

// The nodes that a shift has moved, and the times that they had.
type Moved = Map<Size, Int>

// Searches from each of the `starts`, and returns each node's time in the best, beginning with 0.
pub fn cheapest_times(
  starts: [List<Int>],
  nodes: [Node],
  sites: [Site],
  length: Length,
  edit prices: Prices,
) -> List<Int> {
  found = starts.map(start => search_from(start, nodes, sites, length, edit prices))
  best = found.min_by(search => (search.bytes.sum(), search.delay()))
    else panic("there's at least one start")
  best.times.map(time => time - best.times[0])
}

// Starts each node as soon as its waits can be laid out.
pub fn earliest_times(nodes: [Node], sites: [Site], edit prices: Prices) -> List<Int> {
  Search.new(List.filled(nodes.size, 0), nodes, sites, :free, edit prices).times
}

// Returns none if the waits can't be laid out.
pub fn padding_bytes(times: [Int], nodes: [Node], sites: [Site], edit prices: Prices) -> Int? {
  search = Search.new(times, nodes, sites, :fixed, edit prices)
  if search.times == times { search.bytes.sum() } else { none }
}

fn search_from(
  start: [Int],
  nodes: [Node],
  sites: [Site],
  length: Length,
  edit prices: Prices,
) -> Search {
  var search = Search.new(start, nodes, sites, length, edit prices)
  for _ in 0..max_rounds {
    if search.bytes.sum() == 0 { break }
    var has_improved = false
    for position in 0..nodes.size {
      for direction in [1, -1] {
        if search.improve(position, direction, edit prices) { has_improved = true }
      }
    }

    if not has_improved { break }
  }

  search
}

fn Search.new(
  start: [Int],
  nodes: [Node],
  sites: [Site],
  length: Length,
  edit prices: Prices,
) -> Search {
  var outgoing = List.filled(nodes.size, List<Outlet>())
  for to, node in nodes {
    for link in node.links { outgoing[link.from].push(Outlet { to, link }) }
  }

  var search = Search { nodes, sites, outgoing, times: [], bytes: [], length }
  for position, node in nodes {
    ready = node.links.map(link => search.times[link.from] + link.cycles).max() else 0
    search.times.push(max(ready, start[position]))
    search.bytes.push(search.settle(position, edit prices))
  }

  search
}

// Puts a node off until its waits can be laid out, and returns their bytes. Every wait is long
// enough for a jump after three cycles.
fn Search.settle(edit self, position: Size, edit prices: Prices) -> Int {
  loop {
    if @price(position, edit prices) is some(bytes) { return bytes }
    @times[position] += 1
  }
}

// Returns the bytes of padding in front of a node, or none if its waits can't be laid out.
fn Search.price(self, position: Size, edit prices: Prices) -> Int? {
  node = @nodes[position]
  arrivals = node.links.map(link => Arrival { edge: link.edge, wait: link.wait(position, @times) })
  site = @sites[node.at]
  (try site.lay_out(arrivals)).bytes(site.means, edit prices)
}

// Tries to shift a node later (1) or earlier (-1), by a little or by enough to use up a wait.
fn Search.improve(edit self, position: Size, direction: Int, edit prices: Prices) -> Bool {
  var moved = Moved()
  is_small = @shift(position, direction, edit moved)
  @undo(moved)
  if not is_small { return false }

  var amounts = @waits_beside(moved, direction).sorted()
  amounts.dedup()
  amounts.truncate(waits_per_node)
  for small in 1..=3 { amounts.push_unique(small) }
  for amount in amounts {
    if @try_shift(position, direction * amount, edit prices) { return true }
  }

  false
}

// Returns the waits that would shrink if these nodes moved.
fn Search.waits_beside(self, moved: Moved, direction: Int) -> List<Int> {
  var waits = List<Int>()
  for position, _ in moved {
    @each_neighbor(position, direction, (other, wait) => {
      if not moved.has(other) { waits.push(wait) }
    })
  }

  waits
}

// Visits the nodes that are linked after this one (1) or before it (-1), with the wait between.
fn Search.each_neighbor(self, position: Size, direction: Int, visit: fn(Size, Int)) {
  if direction > 0 {
    for outlet in @outgoing[position] { visit(outlet.to, outlet.link.wait(outlet.to, @times)) }
  } else {
    for link in @nodes[position].links { visit(link.from, link.wait(position, @times)) }
  }
}

// Moves a node, and pushes along any that it runs into. Returns false if it gave up part way.
fn Search.shift(edit self, position: Size, cycles: Int, edit moved: Moved) -> Bool {
  direction = cycles.sign()
  var pending: List<(Size, Int)> = [(position, @times[position] + cycles)], work = 0
  while pending.pop() is some((next, time)) {
    if (time - @times[next]).sign() != direction { continue }
    if @sites[@nodes[next].at].is_pinned { return false }
    work += @nodes[next].links.size + @outgoing[next].sum(outlet => @nodes[outlet.to].links.size)
    if work > links_per_shift { return false }

    _ = moved.get_or_insert(next, @times[next])
    @times[next] = time
    @each_neighbor(next, direction, (other, wait) => {
      if wait < 0 { pending.push((other, @times[other] - direction * wait)) }
    })
  }

  true
}

fn Search.undo(edit self, moved: Moved) {
  for position, time in moved { @times[position] = time }
}

// Keeps the shift if it saves bytes, or shortens the delay for the same bytes.
fn Search.try_shift(edit self, position: Size, cycles: Int, edit prices: Prices) -> Bool {
  delay_before = @delay()
  var moved = Moved()
  if @shift(position, cycles, edit moved)
      and (@length == :free or @delay() == delay_before)
      and @new_prices(moved, edit prices) is some(priced) {
    var saved = 0
    for changed, bytes in priced { saved += @bytes[changed] - bytes }
    if saved > 0 or (saved == 0 and @delay() < delay_before) {
      for changed, bytes in priced { @bytes[changed] = bytes }
      return true
    }
  }

  @undo(moved)
  false
}

fn Search.delay(self) -> Int { @times[@times.size - 1] - @times[0] }

// Prices each node whose waits may have changed.
fn Search.new_prices(self, moved: Moved, edit prices: Prices) -> Map<Size, Int>? {
  var changed = Set.of(moved.keys())
  for position, _ in moved {
    for outlet in @outgoing[position] { changed.add(outlet.to) }
  }

  var priced = Map<Size, Int>()
  for position in changed { priced[position] = try @price(position, edit prices) }
  priced
}
