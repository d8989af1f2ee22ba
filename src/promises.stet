// What users rely on, said of the runs of a program. Nothing here depends on how it's checked.
import ./assembly { Listing }
import ./execution { State, World, run }
import ./processor { Access, code_space, place_count }
import ./program { Program }

// A number of steps, with no limit.
pub spec data Steps { count: Int }

// The part of a run between two of its steps.
pub spec data Trip { world: World, started: Int, ended: Int }

// Returns true if `goal` is within `hops` instructions, when any branch may go either way, and the
// start mark isn't one of them.
pub spec fn bypasses_start(program: Program, at: Int, goal: Int, hops: Int) -> Bool {
  decreases hops

  if at == program.start { return false }
  if at == goal { return true }
  if hops <= 0 or not 0 <= at < min(program.code.size, code_space) { return false }
  (program.code[at].successor(at, false) is some(next)
      and bypasses_start(program, next, goal, hops - 1))
    or (program.code[at].successor(at, true) is some(to)
      and bypasses_start(program, to, goal, hops - 1))
}

// Returns true if the instruction can run before the start mark first does, and has no way to the
// end mark except through it.
pub spec fn is_in_wait(program: Program, at: Int) -> Bool {
  (any hops: Steps { bypasses_start(program, 0, at, hops.count) })
    and every hops: Steps { not bypasses_start(program, at, program.end, hops.count) }
}

// Returns true if this move begins a new pulse. Any other way back to the start mark is a loop.
pub spec fn restarts(program: Program, from: Int, to: Int) -> Bool {
  to == program.start and is_in_wait(program, from)
}

// Returns true if the trip begins at the start mark, goes no further than the next end mark, and
// stops short of the next pulse.
pub spec fn is_timed(program: Program, trip: Trip) -> Bool {
  0 <= trip.started <= trip.ended
    and run(program.code, trip.world, trip.started).at == program.start
    and every steps in trip.started..trip.ended {
      run(program.code, trip.world, steps).at != program.end
        and not restarts(
          program,
          run(program.code, trip.world, steps).at,
          run(program.code, trip.world, steps + 1).at,
        )
    }
}

pub spec fn joins_the_marks(program: Program, trip: Trip) -> Bool {
  is_timed(program, trip) and run(program.code, trip.world, trip.ended).at == program.end
}

pub spec fn duration(program: Program, trip: Trip) -> Int {
  run(program.code, trip.world, trip.ended).cycles
    - run(program.code, trip.world, trip.started).cycles
}

// Returns true if the delay is the same whatever the registers began with, and whatever is read.
pub spec fn always_takes(program: Program, delay: Int) -> Bool {
  every trip: Trip {
    if joins_the_marks(program, trip) { duration(program, trip) == delay }
  }
}

// However the wait is defined, that covers each time that a run gets from its latest start mark to
// the end mark, whatever came before.
pub proof fn counts_from_latest_start(program: Program, delay: Int, trip: Trip) {
  require always_takes(program, delay), 0 <= trip.started <= trip.ended
  require run(program.code, trip.world, trip.started).at == program.start
  require run(program.code, trip.world, trip.ended).at == program.end
  require every steps in trip.started..trip.ended {
    run(program.code, trip.world, steps).at != program.end
      and run(program.code, trip.world, steps + 1).at != program.start
  }

  claim duration(program, trip) == delay
}

// Returns true if the end mark is within `hops` instructions, when any branch may go either way,
// and none of them is in the wait.
pub spec fn leads_to_end(program: Program, at: Int, hops: Int) -> Bool {
  decreases hops

  if at == program.end { return true }
  if is_in_wait(program, at) { return false }
  if hops <= 0 or not 0 <= at < min(program.code.size, code_space) { return false }
  (program.code[at].successor(at, false) is some(next) and leads_to_end(program, next, hops - 1))
    or (program.code[at].successor(at, true) is some(to) and leads_to_end(program, to, hops - 1))
}

// Returns true if no run spends more than `limit` cycles after the start mark while it has a way to
// the end mark. That covers a run that spins in a loop, and never takes the way out.
pub spec fn takes_at_most(program: Program, limit: Int) -> Bool {
  every trip: Trip {
    every hops: Steps {
      if is_timed(program, trip)
          and leads_to_end(program, run(program.code, trip.world, trip.ended).at, hops.count) {
        duration(program, trip) <= limit
      }
    }
  }
}

// An instruction that ran, and the way that it went.
pub spec data Move { at: Int, is_taken: Bool }

pub spec fn route(program: Program, world: World, started: Int, ended: Int) -> [Move] {
  decreases ended - started

  if ended <= started { return [] }
  state = run(program.code, world, ended - 1)
  is_taken = program.code.get(state.at) is some(instruction) and instruction.is_taken(state.values)
  route(program, world, started, ended - 1) + [Move { at: state.at, is_taken }]
}

pub spec data Comparison { short: Trip, long: Trip, laps: List<Move> }

// Returns true if the long trip makes all the moves of the short one, and some more. As both join
// the marks, those can only be more laps of a loop.
pub spec fn differs_by_laps(program: Program, pair: Comparison) -> Bool {
  joins_the_marks(program, pair.short)
    and joins_the_marks(program, pair.long)
    and pair.laps.size > 0
    and is_permutation(
      route(program, pair.long.world, pair.long.started, pair.long.ended),
      route(program, pair.short.world, pair.short.started, pair.short.ended) + pair.laps,
    )
}

// Returns true if two runs can differ by just some laps, or one can outlast the longest delay.
pub spec fn has_loop_of_unknown_length(program: Program) -> Bool {
  (any pair: Comparison { differs_by_laps(program, pair) })
    or not takes_at_most(program, 100_000_000_000_000)
}

// What can be seen of a run from outside, apart from its timing.
pub spec type Event = start_mark | end_mark | access(Access) | returned([u8])

// What the caller gets, with 0 for each scratch register and flag.
pub spec fn returned_values(program: Program, state: State) -> [u8] {
  range_list(0, place_count).map(place => {
    if program.scratch.has(place) { 0 } else { state.values[place] }
  })
}

// What's seen as the next instruction runs.
pub spec fn events(program: Program, state: State) -> [Event] {
  instruction = program.code.get(state.at) else return []
  var seen: [Event] = []
  if state.at == program.start { seen += [:start_mark] }
  if state.at == program.end { seen += [:end_mark] }
  if instruction.access(state.values) is some(access) { seen += [:access(access)] }
  if instruction == :ret { seen += [:returned(returned_values(program, state))] }
  seen
}

// All that's seen in a run's first steps, in order.
pub spec fn history(program: Program, world: World, steps: Int) -> [Event] {
  if steps <= 0 { return [] }
  history(program, world, steps - 1) + events(program, run(program.code, world, steps - 1))
}

// Returns true if, whatever the leader does, the follower does too, sooner or later.
pub spec fn can_follow(follower: Program, leader: Program) -> Bool {
  every world: World {
    every led: Steps {
      any followed: Steps {
        history(follower, world, followed.count) == history(leader, world, led.count)
      }
    }
  }
}

// Returns true if the padded program does nothing new, and leaves nothing out.
pub spec fn does_the_same(original: Program, padded: Program) -> Bool {
  can_follow(original, padded) and can_follow(padded, original)
}

pub spec fn figure(delay: Int) -> [u8] {
  decimal_with_commas(delay) + if delay == 1 { " cycle" } else { " cycles" }
}

spec fn time_note(time: Text?) -> [u8] {
  if time is some(spelling) { " (" + spelling.bytes + ")" } else { [] }
}

// Returns true if the first line gives the delay, and any time that it was asked for as, and no
// other line gives a delay.
pub spec fn states_delay(text: [u8], delay: Int, time: Text?) -> Bool {
  text.starts_with(
    "; evenpath: every route from .start to .end takes " + figure(delay) + time_note(time) + "\n"
  ) and not text.contains("\n; evenpath: every route from .start to .end takes ")
}

// Returns true unless the file has a `.delay` with another figure.
pub spec fn is_as_asked(listing: Listing, delay: Int) -> Bool {
  if listing.delay is some(asked) { delay == asked.cycles } else { true }
}

// Returns true if `balance` takes the instruction out before it begins.
pub spec fn is_old_padding(listing: Listing, at: Size) -> Bool {
  listing.delay is not none and listing.padding.has(at)
}

pub spec fn has_old_padding(listing: Listing) -> Bool {
  listing.delay is not none and listing.padding.size > 0
}

// Returns true if `to` is the user's first instruction at or after the mark. So a mark that's
// already on one stays there.
pub spec fn mark_goes_to(listing: Listing, mark: Size, to: Size) -> Bool {
  mark <= to
    and (to == mark or to < listing.program.code.size)
    and not is_old_padding(listing, to)
    and every at in mark..to { is_old_padding(listing, at) }
}

// Returns true if the program is the file's, old padding and all, but with any mark that was on old
// padding moved to the user's next instruction.
pub spec fn is_as_given(listing: Listing, program: Program) -> Bool {
  program.code == listing.program.code
    and program.scratch == listing.program.scratch
    and mark_goes_to(listing, listing.program.start, program.start)
    and mark_goes_to(listing, listing.program.end, program.end)
}

pub spec fn is_balanced(original: Program, text: Str, delay: Int, time: Text?) -> Bool {
  states_delay(text, delay, time)
    and assembly.parse(text) returns padded
    and padded.program.bytes() <= 65_536
    and always_takes(padded.program, delay)
    and not has_loop_of_unknown_length(padded.program)
    and does_the_same(original, padded.program)
}

// All that `balance` promises of the text that it writes.
pub spec fn is_balanced_form(listing: Listing, text: Str, delay: Int) -> Bool {
  is_as_asked(listing, delay) and any given: Program {
    is_as_given(listing, given) and is_balanced(given, text, delay, listing.delay?.time)
  }
}
