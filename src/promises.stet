// What users rely on, said of the runs of a program. Nothing here depends on how it's checked.
import ./execution { World, run }
import ./program { Program }

// The part of a run between two of its steps.
pub spec data Trip { world: World, started: Int, ended: Int }

// Returns true if the trip begins at the start mark, and goes as far as the next end mark.
pub spec fn joins_the_marks(program: Program, trip: Trip) -> Bool {
  0 <= trip.started <= trip.ended
    and run(program.code, trip.world, trip.started).at == program.start
    and run(program.code, trip.world, trip.ended).at == program.end
    and every steps in trip.started..trip.ended {
      run(program.code, trip.world, steps).at != program.end
    }
}

pub spec fn duration(program: Program, trip: Trip) -> Int {
  run(program.code, trip.world, trip.ended).cycles
    - run(program.code, trip.world, trip.started).cycles
}

// Returns true if the delay is the same whatever the registers began with, and whatever is read.
pub spec fn always_takes(program: Program, delay: Int) -> Bool {
  every trip: Trip {
    if joins_the_marks(program, trip) { duration(program, trip) == delay }
  }
}
