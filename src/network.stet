// A simulated network, which delays, reorders, repeats and loses letters.
import random
import ./messages { Letter, Node }
import ./scenario { NetworkSettings }

data InFlight { due: Duration, order: Int, letter: Letter }

pub type Network {
  settings: NetworkSettings,
  move_time: Duration,
  rng: random.Rng,
  in_flight: Heap<InFlight> = Heap(),
  unreachable: Set<Node> = Set(),
  posted: Int = 0,
  pub readonly lost_claims: Int = 0,
}

pub fn Network.new(
  settings: NetworkSettings,
  move_time: Duration,
  take rng: random.Rng,
) -> Network {
  Network { settings, move_time, rng }
}

fn is_earlier(one: InFlight, other: InFlight) -> Bool {
  (one.due, one.order) < (other.due, other.order)
}

// Nothing that these nodes send gets out, and nothing that's due to them gets in.
pub fn Network.cut_off(edit self, nodes: [Node]) { @unreachable = Set.of(nodes) }

pub fn Network.send(edit self, now: Duration, letter: Letter) {
  is_faulty = if @settings.faulty_until_s is some(end) { now < end } else { true }
  if @unreachable.has(letter.from) or (is_faulty and @rng.below(100) < @settings.loss_percent) {
    return @lose(letter)
  }

  @post(now, letter)
  if is_faulty and @rng.below(100) < @settings.repeat_percent { @post(now, letter) }
}

fn Network.post(edit self, now: Duration, letter: Letter) {
  var delay = @rng.between(1, @settings.max_delay_s.micros()) * 1us
  if letter.message is :parcel(_) { delay += @move_time }
  @in_flight.push(InFlight { due: now + delay, order: @posted, letter }, is_earlier)
  @posted += 1
}

fn Network.lose(edit self, letter: Letter) {
  if letter.message is :claim(_) { @lost_claims += 1 }
}

pub fn Network.is_empty(self) -> Bool { @in_flight.peek() is none }

// Returns the letters that have arrived by now, earliest first.
pub fn Network.deliver(edit self, now: Duration) -> List<Letter> {
  var arrived = List<Letter>()
  while @in_flight.peek() is some(next) and next.due <= now {
    InFlight { letter, .. } = @in_flight.pop(is_earlier) else panic("a letter was just seen")
    if @unreachable.has(letter.to) { @lose(letter) } else { arrived.push(letter) }
  }

  arrived
}
