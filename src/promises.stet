// What users rely on, said of the runs of a program. Nothing here depends on how it's checked.
import ./assembly
import ./execution { State, World, run }
import ./processor { Access, place_count }
import ./program { Program }

// The part of a run between two of its steps.
pub spec data Trip { world: World, started: Int, ended: Int }

// Returns true if the trip begins at the start mark, and goes as far as the next end mark.
pub spec fn joins_the_marks(program: Program, trip: Trip) -> Bool {
  0 <= trip.started <= trip.ended
    and run(program.code, trip.world, trip.started).at == program.start
    and run(program.code, trip.world, trip.ended).at == program.end
    and every steps in trip.started..trip.ended {
      run(program.code, trip.world, steps).at != program.end
    }
}

pub spec fn duration(program: Program, trip: Trip) -> Int {
  run(program.code, trip.world, trip.ended).cycles
    - run(program.code, trip.world, trip.started).cycles
}

// Returns true if the delay is the same whatever the registers began with, and whatever is read.
pub spec fn always_takes(program: Program, delay: Int) -> Bool {
  every trip: Trip {
    if joins_the_marks(program, trip) { duration(program, trip) == delay }
  }
}

// What can be seen of a run from outside, apart from its timing.
pub spec type Event = start_mark | end_mark | access(Access) | returned([u8])

// What the caller gets, with 0 for each scratch register and flag.
pub spec fn returned_values(program: Program, state: State) -> [u8] {
  range_list(0, place_count).map(place => {
    if program.scratch.has(place) { 0 } else { state.values[place] }
  })
}

// What's seen as the next instruction runs.
pub spec fn events(program: Program, state: State) -> [Event] {
  instruction = program.code.get(state.at) else return []
  var seen: [Event] = []
  if state.at == program.start { seen += [:start_mark] }
  if state.at == program.end { seen += [:end_mark] }
  if instruction.access(state.values) is some(access) { seen += [:access(access)] }
  if instruction == :ret { seen += [:returned(returned_values(program, state))] }
  seen
}

// All that's seen in a run's first steps, in order.
pub spec fn history(program: Program, world: World, steps: Int) -> [Event] {
  if steps <= 0 { return [] }
  history(program, world, steps - 1) + events(program, run(program.code, world, steps - 1))
}

// A number of steps, with no limit.
pub spec data Steps { count: Int }

// Returns true if, whatever the leader does, the follower does too, sooner or later.
pub spec fn can_follow(follower: Program, leader: Program) -> Bool {
  every world: World {
    every led: Steps {
      any followed: Steps {
        history(follower, world, followed.count) == history(leader, world, led.count)
      }
    }
  }
}

// Returns true if the padded program does nothing new, and leaves nothing out.
pub spec fn does_the_same(original: Program, padded: Program) -> Bool {
  can_follow(original, padded) and can_follow(padded, original)
}

pub spec fn states_delay(text: [u8], delay: Int) -> Bool {
  figure = decimal_with_commas(delay) + if delay == 1 { " cycle" } else { " cycles" }
  text.starts_with("; evenpath: every route from .start to .end takes " + figure + "\n")
}

// All that `balance` promises of the text that it writes.
pub spec fn is_balanced(original: Program, text: Str, delay: Int) -> Bool {
  states_delay(text, delay)
    and assembly.parse(text) returns padded
    and padded.program.bytes() <= 65_536
    and always_takes(padded.program, delay)
    and does_the_same(original, padded.program)
}
