// The two programs agree on every live place. Padding moves only one of them, and a copy moves
// both.
part of value_check

spec fn corresponds(evidence: Evidence, now: State, before: State) -> Bool {
  0 <= now.at < evidence.origins.size
    and evidence.origins[now.at].at == before.at
    and before.at < evidence.live.size
    and now.accesses == before.accesses
    and every place in 0..place_count {
      if evidence.live[before.at].has(place) { now.values[place] == before.values[place] }
    }
}

proof fn padding_keeps_step(
  original: Program,
  padded: Program,
  evidence: Evidence,
  world: World,
  now: State,
  before: State,
) {
  require behaves_alike(original, padded, evidence), corresponds(evidence, now, before)
  require evidence.origins[now.at].is_padding
  claim corresponds(evidence, step(padded.code, world, now), before)
}

proof fn copy_keeps_step(
  original: Program,
  padded: Program,
  evidence: Evidence,
  world: World,
  now: State,
  before: State,
) {
  require behaves_alike(original, padded, evidence), corresponds(evidence, now, before)
  require not evidence.origins[now.at].is_padding
  claim corresponds(evidence, step(padded.code, world, now), step(original.code, world, before))

  prove covers_all_uses(original, evidence.live, before.at)

  own = original.code[before.at]
  answer = world.answers.get(now.accesses.size) else 0
  processor.ignores_unread(own, now.values, before.values, answer)
  processor.keeps_unwritten(own, now.values, answer)
  processor.keeps_unwritten(own, before.values, answer)
}

proof fn keeps_in_step(
  original: Program,
  padded: Program,
  evidence: Evidence,
  world: World,
  steps: Size,
) {
  require behaves_alike(original, padded, evidence)
  claim corresponds(
    evidence,
    run(padded.code, world, steps),
    run(original.code, world, own_steps(padded, evidence.origins, world, steps)),
  )

  if steps > 0 {
    keeps_in_step(original, padded, evidence, world, steps - 1)
    now = run(padded.code, world, steps - 1)
    before = run(original.code, world, own_steps(padded, evidence.origins, world, steps - 1))
    if evidence.origins[now.at].is_padding {
      padding_keeps_step(original, padded, evidence, world, now, before)
    } else {
      copy_keeps_step(original, padded, evidence, world, now, before)
    }
  }
}
