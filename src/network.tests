import ./ids { SandboxId }
import ./messages { Ask, Claim, Message, Parcel }
import ./rack { Sandbox, Student, Ticket }

fn numbered(number: Size) -> Letter {
  ticket = Ticket { number, student: Student(0) }
  Letter { from: :desk, to: :host(0), message: :claim(Claim { ticket, course: 0, boot: 0 }) }
}

fn numbers(letters: [Letter]) -> List<Size> {
  letters.filter_map(letter => if letter.message is :claim(it) { it.ticket.number } else { none })
}

fn after_sending(settings: NetworkSettings, count: Size) -> Network {
  var network = Network.new(settings, 1s, random.new(1))
  for number in 0..count { network.send(0s, numbered(number)) }
  network
}

test "a sound network delivers each letter once, in time but out of order" {
  var network = after_sending(NetworkSettings { max_delay_s: 2s }, 100)
  expect network.deliver(0s).is_empty()
  arrived = numbers(network.deliver(2s))
  expect not arrived.is_sorted() and arrived.sorted() == List.filled_by(100, number => number)
}

test "a faulty network loses and repeats its share" {
  var network = after_sending(NetworkSettings { loss_percent: 20, repeat_percent: 50 }, 1000)
  arrived = numbers(network.deliver(1s))
  expect Set.of(arrived).size + network.lost_claims == 1000
  expect 150 <= network.lost_claims <= 250 and 1100 <= arrived.size <= 1300
}

test "faults end when the scenario says" {
  var network = after_sending(NetworkSettings { loss_percent: 100, faulty_until_s: 1s }, 3)
  network.send(1s, numbered(3))
  expect numbers(network.deliver(2s)) == [3]
}

test "a node that's cut off neither sends nor receives" {
  var network = after_sending(NetworkSettings {}, 0)
  network.cut_off([each(Node.desk, Node.host(0))])
  network.send(0s, numbered(0))
  expect network.deliver(1s).is_empty() and network.lost_claims == 1
}

test "a sandbox takes the time of a move on top of the delay, and other letters don't" {
  var network = after_sending(NetworkSettings {}, 1)
  sandbox = SandboxId { host: 0, boot: 0, serial: 0 }
  ask = Ask { asker: 1, boot: 0, number: 0, sandbox, top: 0, kept: 0s, expires: 2s }
  message: Message = :parcel(Parcel { ask, sandbox: Sandbox { top: 0 } })
  network.send(0s, Letter { from: :host(0), to: :host(1), message })
  expect numbers(network.deliver(100ms)) == [0]
  expect network.deliver(1s).is_empty() and network.deliver(1.1s).size == 1
}

test "at 0 percent, nothing is ever lost or repeated" {
  var network = after_sending(NetworkSettings {}, 2000)
  expect network.deliver(100ms).size == 2000 and network.lost_claims == 0
}

test "letters that are due together arrive on time, in the order that they were sent" {
  var network = after_sending(NetworkSettings { max_delay_s: 1ms }, 5000)
  var count = 0
  for micros in 1..=1000 {
    arrived = numbers(network.deliver(micros * 1us))
    expect arrived.is_sorted()
    count += arrived.size
  }

  expect count == 5000
}
