// A simulated network, which loses some messages and delays each of the rest by its own amount.
import random
import ./fleet { NodeId }
import ./node { Message }

pub type Percent = Int where 0 <= it <= 100
pub type Delay = Int where 1 <= it <= 65_535

// A node sends the same gossip to every peer, so the envelopes share it.
pub data Envelope { to: NodeId, message: Frozen<Message> }

pub type Network {
  rng: random.Rng,
  loss: Percent,
  max_delay: Delay,
  arrivals: Map<Int, List<Envelope>> = Map(),  // By tick.
  pub readonly sent_count: Int = 0,
  pub readonly lost_count: Int = 0,
}

pub fn Network.new(take rng: random.Rng, loss: Percent, max_delay: Delay) -> Network {
  Network { rng, loss, max_delay }
}

pub fn Network.send(edit self, now: Int, take envelope: Envelope) {
  @sent_count += 1
  if @rng.below(100) < @loss {
    @lost_count += 1
    return
  }

  tick = now + @rng.between(1, @max_delay)
  @arrivals.get_or_insert(tick, []).push(envelope)
}

// Takes the messages that arrive at this tick, in a random order.
pub fn Network.take_arrivals(edit self, now: Int) -> List<Envelope> {
  var arrived = @arrivals.swap_remove(now) else []
  @rng.shuffle(edit arrived)
  arrived
}

// From now on, messages are only delayed.
pub fn Network.heal(edit self) { @loss = 0 }
