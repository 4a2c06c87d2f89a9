// The closing lines, which say what became of each candidate.
import server/scenarios
import ../main { events_of, expect_run, matches_by, no_faults, outcomes_of, with_tool }
import ./drawn { QuorumOfSeven }
import ./events { Build, final_states }

test "the run ends with what became of each candidate" with scenarios {
  actions = [
    "stage late a0 epoch 1",
    "report c1 a0 epoch 1",
    "report c2 a0 epoch 1",
    "report c3 a0 epoch 1",
    "wait 20",
    "withdraw late",
    "stage stale b0 epoch 1",
    "stage bad c0 epoch 2",
    "withdraw bad",
    "stage old d0 epoch 2",
    "stage new e0 epoch 2",
    "report c5 e0 epoch 2",
    "stage early f0 epoch 3",
  ]
  with_tool(() => {
    expect outcomes_of(no_faults, actions) == [
      "candidate late (a0) for epoch 1: promoted, as the withdrawal came too late",
      "candidate stale (b0) for epoch 1: passed over for late (a0)",
      "candidate bad (c0) for epoch 2: withdrawn",
      "candidate old (d0) for epoch 2: replaced by a later candidate",
      "candidate new (e0) for epoch 2: waiting, with 1 of the 3 votes that it needs",
      "candidate early (f0) for epoch 3: waiting for epoch 2",
    ]
  })
}

test "a revocation takes the place of every other outcome" with scenarios {
  actions = [
    "stage v2 b2 epoch 1",
    "report c1 b2 epoch 1",
    "withdraw v2",
    "stage v2 b2 epoch 1",
    "withdraw v2",
    "stage stale b2 epoch 1",
    "stage old b2 epoch 2",
    "stage new b2 epoch 2",
    "stage early b2 epoch 3",
    "revoke b2",
  ]
  with_tool(() => {
    expect outcomes_of("--nodes 1 --canaries 1 {no_faults}", actions) == [
      "candidate v2 (b2) for epoch 1: promoted, and revoked",
      "candidate v2 (b2) for epoch 1: revoked",
      "candidate stale (b2) for epoch 1: revoked",
      "candidate old (b2) for epoch 2: revoked",
      "candidate new (b2) for epoch 2: revoked",
      "candidate early (b2) for epoch 3: revoked",
    ]
  })
}

test "a withdrawal is too late if an earlier staging of the build was promoted" with scenarios {
  matches = matches_by([1, 2, 3], "b2")
  actions = ["stage v2 b2 epoch 1", matches, "wait 20", "stage v2 b2 epoch 1", "withdraw v2"]
  with_tool(() => {
    expect outcomes_of(no_faults, actions) == [
      "candidate v2 (b2) for epoch 1: promoted",
      "candidate v2 (b2) for epoch 1: promoted, as the withdrawal came too late",
    ]
  })
}

test "the last word on a withdrawn build says whether it's the baseline" (seed: u64)
    with scenarios {
  set_time_limit(120s)
  with_tool(() => {
    events = events_of("--seed {seed}", drawn.muddled_actions(seed))
    n1 = final_states(events)[0]
    for build in [Build { name: "v2", digest: "2" }, Build { name: "v3", digest: "3" }] {
      last_instruction = events.last_where(
        event => event is :staging(named, _, _) | :withdrawal(named) and named == build
      )
      if last_instruction != :withdrawal(build) { continue }

      is_baseline = n1.epoch == 1 and n1.baseline == build
      wording = if is_baseline { "promoted, as the withdrawal came too late" } else { "withdrawn" }
      expect events.last_where(event => event is :outcome(named, _, _) and named == build)
        == :outcome(build, 1, wording)
    }
  })
}

test "only a build of the same name and digest is promoted by an earlier staging" with scenarios {
  input = """
    baseline v1 a1
    stage v2 b2 epoch 1
    report c1 b2 epoch 1
    report c2 b2 epoch 1
    report c3 b2 epoch 1
    stage v2 b2 epoch 1 quorum 5
    stage fix b2 epoch 1
    stage v2 c3 epoch 1
    """
  events = """
        0  the operator stages v2 (b2) for epoch 1
        0  n1 judged c1 (b2) in epoch 1: unknown-epoch
        0  n1 judged c2 (b2) in epoch 1: unknown-epoch
        0  n1 judged c3 (b2) in epoch 1: unknown-epoch
        0  n1 promoted v2 (b2) for epoch 1
        0  the operator stages v2 (b2) for epoch 1 with quorum 5
        0  the operator stages fix (b2) for epoch 1
        0  the operator stages v2 (c3) for epoch 1
        0  the script ends, and the faults stop
        7  settled; the network lost 0 of 0 messages
        7  candidate v2 (b2) for epoch 1: promoted
        7  candidate v2 (b2) for epoch 1: promoted by an earlier staging, with quorum 3
        7  candidate fix (b2) for epoch 1: passed over for v2 (b2)
        7  candidate v2 (c3) for epoch 1: passed over for v2 (b2)
        7  n1 is in epoch 1 with baseline v2 (b2)
    """
  expect_run("--nodes 1 --canaries 5 --quorum 3", input, events)
}

test "a staging that lost says which other build won, or else which staging and by what quorum" (
  seed: u64,
  usual_quorum: QuorumOfSeven,
) with scenarios {
  set_time_limit(120s)
  options = "--seed {seed} --canaries 7 --quorum {usual_quorum}"
  with_tool(() => {
    var builds = List<Build>(), quorums = List<Int>(), outcomes = List<Text>()
    for event in events_of(options, drawn.restaging_actions(seed)) {
      match event {
        :staging(build, _, quorum) => {
          builds.push(build)
          quorums.push(quorum else usual_quorum)
        }
        :outcome(_, _, wording) => outcomes.push(wording)
        else => {}
      }
    }

    winner = outcomes.find("promoted") else return
    for at, outcome in outcomes {
      if builds[at] != builds[winner] {
        expect outcome == "passed over for {builds[winner].name} ({builds[winner].digest})"
      } else if at != winner {
        which = if at < winner { "a later" } else { "an earlier" }
        expect outcome == "promoted by {which} staging, with quorum {quorums[winner]}"
      }
    }
  })
}
