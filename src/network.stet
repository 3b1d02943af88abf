// A simulated network that loses, repeats, delays and reorders messages, and can be cut in parts.
// Time passes in rounds, and a seed repeats a run exactly.
import random
import ./change { NodeId }

// At 100, nothing would ever arrive. That's what a cut is for.
pub type Percent = Int where 0 <= it <= 99

pub data Faults {
  loss: Percent = 0,
  duplication: Percent = 0,
  delay: Percent = 0,  // This is the chance, in each round, that a message waits for another.
}

pub data Counts {
  rounds: Int = 0,
  sent: Int = 0,
  cut_off: Int = 0,
  lost: Int = 0,
  duplicated: Int = 0,
  delays: Int = 0,
}

pub data Envelope<M> { from: NodeId, to: NodeId, message: M }

pub type Network<M> {
  pub readonly counts: Counts = Counts {},
  pub readonly in_flight: List<Envelope<M>> = [],
  faults: Faults,
  rng: random.Rng,
  parts: List<Int>,  // Two nodes can reach each other if they have the same number here.
  cut_count: Int = 0,
}

// Each of these envelopes is one of those that were sent, unaltered.
pub spec fn are_among<M>(envelopes: [Envelope<M>], sent: [Envelope<M>]) -> Bool {
  every envelope in envelopes {
    any original in sent { identical(envelope, original) }
  }
}

pub fn Network.new<M>(node_count: Size, faults: Faults, seed: Int) -> Network<M> {
  Network { faults, rng: random.new(seed), parts: List.filled(node_count, 0) }
}

pub fn Network.connects(self, a: NodeId, b: NodeId) -> Bool { @parts[a] == @parts[b] }

// From now on, these nodes reach each other and nobody else. What's crossing the cut is dropped.
pub fn Network.cut(edit self, nodes: [NodeId]) {
  @cut_count += 1
  for node in nodes { @parts[node] = @cut_count }
  before = @in_flight.size
  @in_flight.retain(envelope => @parts[envelope.from] == @parts[envelope.to])
  @counts.cut_off += before - @in_flight.size
}

pub fn Network.heal(edit self) {
  for edit part in @parts { part = 0 }
}

fn Network.happens(edit self, chance: Percent) -> Bool { @rng.below(100) < chance }

pub fn Network.send<M: Copy>(edit self, take envelope: Envelope<M>) {
  @counts.sent += 1
  if not @connects(envelope.from, envelope.to) {
    @counts.cut_off += 1
  } else if @happens(@faults.loss) {
    @counts.lost += 1
  } else {
    if @happens(@faults.duplication) {
      @counts.duplicated += 1
      @in_flight.push(envelope)
    }

    @in_flight.push(envelope)
  }
}

// Returns the messages that arrive in this round, in any order.
pub fn Network.deliver(edit self) -> List<Envelope<M>> {
  claim are_among(result, old @in_flight) and are_among(@in_flight, old @in_flight)
  claim @counts.rounds == old @counts.rounds + 1

  @counts.rounds += 1
  var arrived = List<Envelope<M>>()
  for envelope in take replace(edit @in_flight, []) {
    invariant are_among(arrived, old @in_flight) and are_among(@in_flight, old @in_flight)

    if @happens(@faults.delay) {
      @counts.delays += 1
      @in_flight.push(envelope)
    } else {
      arrived.push(envelope)
    }
  }

  @rng.shuffle(edit arrived)
  arrived
}
