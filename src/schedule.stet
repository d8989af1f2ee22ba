// Chooses when each node of a section begins, which decides how long each route waits for it.
import ./delay { Prices }
import ./landing
import ./places { Places }
import ./program { Program }
import ./search { Site }
import ./timeline { Node }

pub fn sites_of(program: Program, live: [Places]) -> List<Site> {
  List.filled_by(program.code.size, at => Site {
    means: delay.means_of(live[at].complement()),
    is_fallen_into: landing.is_fallen_into(program, at),
  })
}

pub fn choose(nodes: [Node], sites: [Site], edit prices: Prices) -> List<Int> {
  search.cheapest_times(nodes, sites, edit prices)
}
