import ./samples { v1, v2 }

// The problem with a script's second line, in a fleet of three nodes and five canaries.
fn problem_with(line: Str) -> Problem? {
  _ = parse("baseline v1 a1\n{line}", 3, 5) catch e {
    expect e.number == 2
    return e.problem
  }

  none
}

test "every kind of line" {
  text = """
    baseline v1 A1  # Comments and blank lines are skipped.
    stage v2 b2 epoch 1

    withdraw v2 at n3
    report c5 b2 epoch 1 at n1
    report camera a1 epoch 0
    crash n2
    wait 10
    restart n2
    show
    retire epoch 0
    retire epoch 7 at n2
    revoke B2
    revoke 0f at n1
    """
  staging = Staging { epoch: 1, candidate: v2 }
  script = parse(text, 3, 5)
  expect script.first_baseline == v1
  expect script.actions == [
    :stage(staging, none),
    :withdraw(staging, 2),
    :report(Report { device: :canary(4), epoch: 1, measurement: "b2" }, 0),
    :report(Report { device: :ordinary("camera"), epoch: 0, measurement: "a1" }, none),
    :crash(1),
    :wait(10),
    :restart(1),
    :show,
    :ban(:retirement(0), none),
    :ban(:retirement(7), 1),
    :ban(:revocation("b2"), none),
    :ban(:revocation("0f"), 0),
  ]
}

test "a name that's staged again is a new candidate, and is the one that's withdrawn" {
  text = "baseline v1 a1\nstage v2 b2 epoch 1\nstage v2 b2 epoch 1\nwithdraw v2"
  [:stage(first, _), :stage(second, _), :withdraw(withdrawn, _)] =
    parse(text, 3, 5).actions else panic("expected three actions")
  expect first.candidate.serial < second.candidate.serial and withdrawn == second
}

test "a quorum belongs to the one staging that gives it, and to its withdrawal" {
  text = "baseline v1 a1\nstage v2 b2 epoch 1 quorum 4 at n2\nwithdraw v2\nstage v2 b2 epoch 1"
  first = Staging { epoch: 1, candidate: Candidate { ..v2, quorum: 4 } }
  second = Staging { epoch: 1, candidate: Candidate { ..v2, serial: 3 } }
  expect parse(text, 3, 5).actions
    == [:stage(first, 1), :withdraw(first, none), :stage(second, none)]
}

test "a script begins with its baseline" {
  expect parse(each("", "# Nothing.", "show", "baseline v1"), 3, 5) fails InvalidLine {
    number: 1,
    problem: :no_baseline,
  }
}

test problem_with {
  "baseline v2 b2"                          => :bad_action
  "stage v2 b2"                             => :bad_stage
  "stage v2 b2 epoch 1 n1"                  => :bad_stage
  "stage v2 xyz epoch 1"                    => :bad_digest
  "stage v2 b2 epoch 0"                     => :first_epoch
  "stage v2 b2 epoch -1"                    => :bad_number
  "stage v\u{1b}2 b2 epoch 1"               => :bad_name
  "withdraw"                                => :bad_withdraw
  "withdraw v1"                             => :not_staged
  "retire"                                  => :bad_retire
  "retire 0"                                => :bad_retire
  "retire epoch"                            => :bad_retire
  "retire epoch 0 n1"                       => :bad_retire
  "retire epoch -1"                         => :bad_number
  "retire epoch 72057594037927937"          => :bad_number
  "retire epoch 0 at n4"                    => :no_such_node
  "revoke"                                  => :bad_revoke
  "revoke b2 c3"                            => :bad_revoke
  "revoke b2 epoch 1"                       => :bad_revoke
  "revoke v2"                               => :bad_digest
  "revoke b2 at n4"                         => :no_such_node
  "report c1 b2"                            => :bad_report
  "report c0 b2 epoch 1"                    => :no_such_canary
  "report c6 b2 epoch 1"                    => :no_such_canary
  "report c99999999999999999999 b2 epoch 1" => :no_such_canary
  "report c1 b2 epoch 1 at n4"              => :no_such_node
  "report c1 b2 epoch 72057594037927936"    => none
  "report c1 b2 epoch 72057594037927937"    => :bad_number
  "crash 1"                                 => :no_such_node
  "wait"                                    => :bad_operands
}

fn problem_with_staging(ending: Str) -> Problem? { problem_with("stage v2 b2 epoch 1 {ending}") }

test problem_with_staging {
  "quorum 3"                    => none
  "quorum 5 at n3"              => none
  "quorum"                      => :bad_stage
  "quorum at n1"                => :bad_quorum
  "quorum four"                 => :bad_quorum
  "quorum 3.5"                  => :bad_quorum
  "quorum -3"                   => :bad_quorum
  "quorum 0"                    => :bad_quorum
  "quorum 2"                    => :bad_quorum
  "quorum 6"                    => :bad_quorum
  "quorum 65539"                => :bad_quorum
  "quorum 99999999999999999999" => :bad_quorum
  "quorum 4 quorum 4"           => :bad_stage
  "quorum 4 n1"                 => :bad_stage
  "quorum 4 at n4"              => :no_such_node
  "at n1 quorum 4"              => :bad_stage
}
