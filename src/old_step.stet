// The first version of a record in a node's log, in which a ban was a fact of epoch 0. It's only
// here so that those logs still open.
import bytes { Bytes }
import ./bans { Ban }
import ./firmware { Digest }
import ./fleet { Canary, Epoch }
import ./node { Entry }
import ./round { Candidate }

pub data StepV1 { entries: List<EntryV1> }

pub StepV1 is Bytes

pub data EntryV1 { epoch: Epoch, fact: FactV1 }

pub type FactV1 =
  | staged(Candidate)
  | withdrawal(Candidate)
  | measured(Canary, Digest)
  | vote(Canary, Candidate)
  | refusal(Canary, Candidate)
  | dropped(Candidate)
  | promoted(Candidate)
  | ban(Ban)

pub fn EntryV1.upgraded(self) -> Entry {
  match @fact {
    :staged(candidate) => :election(@epoch, :staged(candidate))
    :withdrawal(candidate) => :election(@epoch, :withdrawal(candidate))
    :measured(canary, digest) => :election(@epoch, :measured(canary, digest))
    :vote(canary, candidate) => :election(@epoch, :vote(canary, candidate))
    :refusal(canary, candidate) => :election(@epoch, :refusal(canary, candidate))
    :dropped(candidate) => :election(@epoch, :dropped(candidate))
    :promoted(candidate) => :election(@epoch, :promoted(candidate))
    :ban(ban) => :ban(ban)
  }
}
