// The operator's orders to stop trusting firmware. They're in no election, and are never undone.
import ./firmware { Digest }
import ./fleet { Epoch }

// A retirement covers its epoch and every earlier one.
pub type Ban = retirement(Epoch) | revocation(Digest)

// The ones that a node has heard.
pub type Bans { pub readonly heard: Set<Ban> = Set(), highest_retirement: Epoch? = none }
  claim if @highest_retirement is some(highest) { @heard.has(:retirement(highest)) }
  claim every epoch: Epoch {
    if @heard.has(:retirement(epoch)) { @highest_retirement is some(highest) and epoch <= highest }
  }

pub fn Bans.new() -> Bans { Bans {} }

// Returns whether it's new.
pub fn Bans.add(edit self, ban: Ban) -> Bool {
  if @heard.has(ban) { return false }
  @heard.add(ban)
  if ban is :retirement(epoch) {
    @highest_retirement = max(epoch, @highest_retirement else epoch)
  }

  true
}

pub fn Bans.is_revoked(self, digest: Digest) -> Bool { @heard.has(:revocation(digest)) }

pub fn Bans.revoked_digests(self) -> List<Digest> {
  @heard.filter_map(ban => if ban is :revocation(digest) { digest } else { none })
}

// The highest epoch that's retired at a node that has reached this one, which is itself spared.
pub fn Bans.retired_through(self, reached: Epoch) -> Epoch? {
  highest = try @highest_retirement
  if reached == 0 { none } else { min(highest, reached - 1) }
}

test "the highest retirement counts, as far as the epoch before the node's own" {
  var bans = Bans.new()
  expect bans.retired_through(5) is none
  for epoch in [1, 2, 0] { expect bans.add(:retirement(epoch)) }
  expect not bans.add(:retirement(1))
  expect [0, 1, 2, 3, 4].map(reached => bans.retired_through(reached)) == [none, 0, 1, 2, 2]
}
