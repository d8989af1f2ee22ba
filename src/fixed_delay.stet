// Plans padding that makes every route take just what `.delay` asks for.
import ./assembly { Delay }
import ./candidates
import ./delay { Prices }
import ./lengthening { Lengthener }
import ./places { Places }
import ./program { Program }
import ./region { Region }
import ./schedule { Plan }

// `shortest` is the least that `.delay` could have asked for.
pub data TooShort { asked: Delay, shortest: Int }

pub fn plan(
  program: Program,
  found: Region,
  live: [Places],
  asked: Delay,
  edit prices: Prices,
) -> Plan {
  choice = candidates.gather(program, found, live, edit prices)
  shortest = choice.shortest() else panic("gathering fails if it finds none")
  spare_cycles = asked.cycles - shortest.delay
  if spare_cycles < 0 { fail TooShort { asked, shortest: shortest.delay } }

  // At the figure that the code gets anyway, `.delay` has nothing to add.
  if choice.usual is some(usual) and usual.delay == asked.cycles {
    return Plan { timeline: usual, sites: choice.sites, spare_cycles }
  }

  // At any other, a route that leaves mustn't wait longer than it does at the shortest.
  lengthener = Lengthener(program, found, choice.sites)
  base = choice.timelines.first_where(base => {
    base.delay <= asked.cycles and lengthener.leaves_as_soon(base, shortest)
  }) else panic("the shortest will do")

  longer = lengthener.lengthen(base, asked.cycles, edit prices)
  Plan { timeline: longer.timeline, sites: choice.sites, spare_cycles }
}
