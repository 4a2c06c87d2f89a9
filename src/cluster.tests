// Real nodes break no rules, so these tests rig them, and expect the cluster to heed its audit.
import system { FakeDisk, FakeLog, FakeStdout }
import ./firmware { Baseline }
import ./samples { five_canaries, match_of, v2 }

const no_faults = Faults { loss: 0, max_delay: 1, crash: 0 }
const v2_for_epoch_1 = Staging { epoch: 1, candidate: v2 }

// Its nodes promote a candidate as soon as one canary matches it.
const hasty_fleet = Fleet { ..five_canaries, canaries: 1, quorum: 1 }

with Fs, Disk, FileInfo, FileControl = FakeDisk.new(),
  Log = FakeLog.new(),
  Stdout = FakeStdout.new()

// The nodes are told that they belong to `fleet`, but are audited as a fleet of five canaries.
fn rigged_cluster(fleet: Fleet) -> Cluster {
  var cluster = Cluster.start("data", fleet, no_faults, 1)
  cluster.audit = Audit.new(five_canaries)
  cluster
}

test "a wrong verdict stops the run" {
  first_baseline = Baseline { name: "v0", digest: "00" }
  var cluster = rigged_cluster(Fleet { ..five_canaries, first_baseline })
  report = Report { device: :ordinary("d1"), epoch: 0, measurement: "00" }
  expect cluster.perform(:report(report, each(0..3))) fails :wrong_verdict
}

test "an early promotion stops the run, when a report brings it about" {
  var cluster = rigged_cluster(hasty_fleet)
  cluster.perform(:stage(v2_for_epoch_1, 0))
  expect cluster.perform(:report(match_of(0, v2), 0)) fails :no_quorum
}

test "an early promotion stops the run, when an instruction brings it about" {
  var cluster = rigged_cluster(hasty_fleet)
  cluster.perform(:report(match_of(0, v2), 0))
  expect cluster.perform(:stage(v2_for_epoch_1, 0)) fails :no_quorum
}

test "an early promotion stops the run, when a message brings it about" {
  var cluster = rigged_cluster(hasty_fleet)
  cluster.perform(:stage(v2_for_epoch_1, 1))
  cluster.perform(:report(match_of(0, v2), 2))
  if each(true, false) {
    expect cluster.perform(:wait(20)) fails :no_quorum
  } else {
    expect cluster.settle() fails :no_quorum
  }
}

test "an early promotion stops the run, when a request that waited for a restart brings it about" {
  var cluster = rigged_cluster(hasty_fleet)
  cluster.perform(:stage(v2_for_epoch_1, 0))
  cluster.perform(:crash(0))
  cluster.perform(:report(match_of(0, v2), 0))
  expect cluster.perform(:restart(0)) fails :no_quorum
}

type Restart = by_script | by_chance | at_end

test "a node that comes back without its log stops the run" {
  var cluster = rigged_cluster(five_canaries)
  cluster.perform(:stage(v2_for_epoch_1, none))
  id = each(0..3)
  cluster.crash(id, ends_at: 1)
  cluster.folder = "empty"
  match each(Restart.all) {
    :by_script => expect cluster.perform(:restart(id)) fails :forgetful_restart
    :by_chance => expect cluster.perform(:wait(1)) fails :forgetful_restart
    :at_end => expect cluster.settle() fails :forgetful_restart
  }
}

test "any one node that's left behind stops the run" {
  var cluster = rigged_cluster(five_canaries)
  id = each(0..3)
  cluster.machines[id] = :up(Collector.open("other", Fleet { ..five_canaries, quorum: 5 }, id))
  cluster.perform(:stage(v2_for_epoch_1, none))
  for canary in 0..3 { cluster.perform(:report(match_of(canary, v2), none)) }
  expect cluster.settle() fails :stalled
}
