// A simulated network, which loses, repeats, delays and reorders messages.
import random { Rng }
import ./phone { Message }

// How often a fault happens. Nearer to 100, phones could take hours to sync.
pub type Percent = Int where 0 <= it <= 90

pub fn happens(edit rng: Rng, chance: Percent) -> Bool { rng.below(100) < chance }

const max_delay_ticks = 6

pub data Packet { to: Size, arrives: Int, message: Message }

pub type Fate = lost | sent | repeated

pub type Network { loss: Percent, repeats: Percent, rng: Rng, in_flight: List<Packet> = [] }

pub fn Network.new(loss: Percent, repeats: Percent, take rng: Rng) -> Network {
  Network { loss, repeats, rng }
}

pub fn Network.send(edit self, to: Size, message: Message, now: Int) -> Fate {
  if happens(edit @rng, @loss) { return :lost }
  @launch(to, message, now)
  if not happens(edit @rng, @repeats) { return :sent }
  @launch(to, message, now)
  :repeated
}

fn Network.launch(edit self, to: Size, message: Message, now: Int) {
  @in_flight.push(Packet { to, arrives: now + @rng.between(1, max_delay_ticks), message })
}

// Removes and returns the packets that have arrived, in a random order.
pub fn Network.arrivals(edit self, now: Int) -> List<Packet> {
  var arrived = List<Packet>()
  for packet in take replace(edit @in_flight, []) {
    if packet.arrives <= now { arrived.push(packet) } else { @in_flight.push(packet) }
  }

  @rng.shuffle(edit arrived)
  arrived
}
