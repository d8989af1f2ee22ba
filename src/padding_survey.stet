// Finds where the old padding leads. An own instruction is one of the user's. Every position here
// is one in the given program, old padding and all.
import ./assembly { Listing }
import ./program { Edge }
import ./region { graph_of }

pub type Survey {
  pub readonly listing: read Listing,
  pub readonly own: List<Size>,        // The own instructions, in order.
  pub readonly next_own: List<Size?>,  // For each position, the first own one at or below it.
  pub readonly leads_to: List<Size?>,  // For each position, an own one that can be first to run.
  pub readonly entries: List<Int>,     // Where the caller and the own instructions lead.
  pub readonly can_run: List<Bool>,    // For each position, whether those lead there.
  pub readonly edges: List<Edge>,      // Those that leave padding that can run.
}
  claim every at, next in @next_own {
    if next is some(own) { is_next_own(@listing, at, own) }
  }

pub spec fn is_next_own(listing: Listing, at: Int, own: Int) -> Bool {
  0 <= at <= own < listing.program.code.size
    and not listing.padding.has(own)
    and every between in at..own { listing.padding.has(between) }
}

pub fn Survey.new(listing: Listing) -> Survey {
  program = listing.program
  var own = List<Size>(), entries: List<Int> = [0], edges = List<Edge>()
  for at in 0..program.code.size {
    if listing.padding.has(at) {
      edges.append(program.edges_from(at))
    } else {
      own.push(at)
      for edge in program.edges_from(at) { entries.push(edge.to) }
    }
  }

  routes = graph_of(program, edges)
  leads_to = routes.first_goal(own.map(at => Int(at))).map(goal => goal.map(index => own[index]))
  can_run = routes.reached(entries)
  edges.retain(edge => can_run[edge.from])
  Survey { listing, own, next_own: find_next_own(listing), leads_to, entries, can_run, edges }
}

fn find_next_own(listing: Listing) -> List<Size?> {
  claim every at, next in result {
    if next is some(own) { is_next_own(listing, at, own) }
  }

  size = listing.program.code.size
  var next_own: List<Size?> = List.filled(size, none)
  for at in reverse 0..size {
    if not listing.padding.has(at) {
      next_own[at] = at
    } else if at + 1 < size {
      next_own[at] = next_own[at + 1]
    }
  }

  next_own
}

pub fn Survey.destination(self, at: Size) -> Size {
  @leads_to[at] else panic("padding that can run has been found to finish")
}
