// Values that several modules' tests share.
import ./firmware { Baseline }
import ./fleet { Canary, Fleet }
import ./node { Report }
import ./round { Candidate }

pub const v1 = Baseline { name: "v1", digest: "a1" }
pub const v2 = Candidate { serial: 1, baseline: Baseline { name: "v2", digest: "b2" } }
pub const v3 = Candidate { serial: 2, baseline: Baseline { name: "v3", digest: "c3" } }

// Node 0 is home to canaries 0 and 3, node 1 to canaries 1 and 4, and node 2 to canary 2.
pub const five_canaries = Fleet { nodes: 3, canaries: 5, quorum: 3, first_baseline: v1 }

// A canary's report that it runs the candidate for epoch 1.
pub fn match_of(canary: Canary, candidate: Candidate) -> Report {
  Report { device: :canary(canary), epoch: 1, measurement: candidate.baseline.digest }
}
