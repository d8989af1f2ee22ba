// The two programs agree on every live place. Padding moves only one of them, and a copy moves
// both.
part of value_check

// How many of a padded program's first steps weren't padding.
spec fn own_steps(padded: Program, origins: [Origin], world: World, steps: Int) -> Int {
  claim result >= 0

  if steps <= 0 { return 0 }
  own_steps(padded, origins, world, steps - 1)
    + if is_in_padding(padded, origins, world, steps - 1) { 0 } else { 1 }
}

spec fn corresponds(evidence: Evidence, now: State, before: State) -> Bool {
  0 <= now.at < evidence.origins.size
    and evidence.origins[now.at].can_run
    and evidence.origins[now.at].at == before.at
    and before.at < evidence.live.size
    and now.accesses == before.accesses
    and every place in 0..place_count {
      if evidence.live[before.at].has(place) { now.values[place] == before.values[place] }
    }
}

proof fn padding_keeps_step(
  original: Program,
  padded: Program,
  evidence: Evidence,
  world: World,
  now: State,
  before: State,
) {
  require behaves_alike(original, padded, evidence), corresponds(evidence, now, before)
  require evidence.origins[now.at].is_padding
  claim corresponds(evidence, step(padded.code, world, now), before)
}

proof fn copy_keeps_step(
  original: Program,
  padded: Program,
  evidence: Evidence,
  world: World,
  now: State,
  before: State,
) {
  require behaves_alike(original, padded, evidence), corresponds(evidence, now, before)
  require not evidence.origins[now.at].is_padding
  claim corresponds(evidence, step(padded.code, world, now), step(original.code, world, before))

  prove covers_all_uses(original, evidence.live, before.at)

  own = original.code[before.at]
  answer = world.answers.get(now.accesses.size) else 0
  processor.ignores_unread(own, now.values, before.values, answer)
  processor.keeps_unwritten(own, now.values, answer)
  processor.keeps_unwritten(own, before.values, answer)
}

proof fn keeps_in_step(
  original: Program,
  padded: Program,
  evidence: Evidence,
  world: World,
  steps: Int,
) {
  require behaves_alike(original, padded, evidence)
  claim corresponds(
    evidence,
    run(padded.code, world, steps),
    run(original.code, world, own_steps(padded, evidence.origins, world, steps)),
  )

  if steps > 0 {
    keeps_in_step(original, padded, evidence, world, steps - 1)
    now = run(padded.code, world, steps - 1)
    before = run(original.code, world, own_steps(padded, evidence.origins, world, steps - 1))

    // The prover can do without the first lemma, but it's half of the argument.
    if evidence.origins[now.at].is_padding {
      padding_keeps_step(original, padded, evidence, world, now, before)
    } else {
      copy_keeps_step(original, padded, evidence, world, now, before)
    }
  }
}

proof fn events_agree(
  original: Program,
  padded: Program,
  evidence: Evidence,
  now: State,
  before: State,
) {
  require behaves_alike(original, padded, evidence), corresponds(evidence, now, before)
  claim events(padded, now)
    == if evidence.origins[now.at].is_padding { [] } else { events(original, before) }

  prove fits_its_origin(original, padded, evidence, now.at)
  prove covers_all_uses(original, evidence.live, before.at)

  if not evidence.origins[now.at].is_padding {
    own = original.code[before.at]
    prove padded.code[now.at].access(now.values) == own.access(before.values)
    if own == :ret {
      prove returned_values(padded, now) == returned_values(original, before)
    }
  }
}

proof fn histories_agree(
  original: Program,
  padded: Program,
  evidence: Evidence,
  world: World,
  steps: Int,
) {
  require behaves_alike(original, padded, evidence)
  claim history(padded, world, steps)
    == history(original, world, own_steps(padded, evidence.origins, world, steps))

  if steps > 0 {
    histories_agree(original, padded, evidence, world, steps - 1)
    keeps_in_step(original, padded, evidence, world, steps - 1)
    now = run(padded.code, world, steps - 1)
    before = run(original.code, world, own_steps(padded, evidence.origins, world, steps - 1))
    events_agree(original, padded, evidence, now, before)
  }
}

proof fn does_nothing_new(original: Program, padded: Program, evidence: Evidence) {
  require behaves_alike(original, padded, evidence)
  claim can_follow(original, padded)

  // The original follows by taking just the steps that weren't padding.
  prove every world: World {
    every led: Steps {
      any followed: Steps {
        history(original, world, followed.count) == history(padded, world, led.count)
      }
    }
  } by {
    histories_agree(original, padded, evidence, world, led.count)
  }
}

// The first step from `now` on that isn't padding, if there's one within `limit`.
spec fn after_padding(
  padded: Program,
  origins: [Origin],
  world: World,
  now: Int,
  limit: Int,
) -> Int {
  decreases limit
  claim result >= now
  claim if now >= 0 {
    own_steps(padded, origins, world, result) == own_steps(padded, origins, world, now)
  }

  claim if any later in now..=now + limit { not is_in_padding(padded, origins, world, later) } {
    not is_in_padding(padded, origins, world, result)
  }

  if limit <= 0 or not is_in_padding(padded, origins, world, now) { return now }
  after_padding(padded, origins, world, now + 1, limit - 1)
}

// The steps that the padded program needs to get through `own` of the original's.
spec fn steps_for(padded: Program, origins: [Origin], world: World, own: Int, limit: Int) -> Int {
  claim result >= 0

  if own <= 0 { return 0 }
  after_padding(padded, origins, world, steps_for(padded, origins, world, own - 1, limit), limit)
    + 1
}

proof fn catches_up(padded: Program, origins: [Origin], world: World, own: Int, limit: Int) {
  require padding_finishes(padded, origins, limit)
  claim own_steps(padded, origins, world, steps_for(padded, origins, world, own, limit))
    == max(own, 0)

  if own > 0 { catches_up(padded, origins, world, own - 1, limit) }
}

proof fn leaves_nothing_out(original: Program, padded: Program, evidence: Evidence, limit: Int) {
  require behaves_alike(original, padded, evidence)
  require padding_finishes(padded, evidence.origins, limit)
  claim can_follow(padded, original)

  prove every world: World {
    every led: Steps {
      any followed: Steps {
        history(padded, world, followed.count) == history(original, world, led.count)
      }
    }
  } by {
    steps = Steps { count: steps_for(padded, evidence.origins, world, led.count, limit) }
    catches_up(padded, evidence.origins, world, led.count, limit)
    histories_agree(original, padded, evidence, world, steps.count)
  }
}
