// A host's side of moving sandboxes between hosts.
//
// The giver lets go of a sandbox before it sends it, and the asker takes in at most one parcel for
// each ask. So the network can lose a sandbox, which only wastes work, but it can never clone one.
import ./catalog { LayerId }
import ./ids { Boot, SandboxId }
import ./journal { Journal }
import ./machine { Machine }
import ./messages { Ask, Parcel }
import ./rack { Serial, is_same_rack, keeps_students }
import ./reuse { kept_setup }
import ./scenario { HostId }

pub type Trader {
  host: HostId,
  boot: Boot,
  next_number: Size = 0,
  pub readonly open_asks: List<Ask> = [],
}

pub fn Trader.new(host: HostId, boot: Boot) -> Trader { Trader { host, boot } }

pub fn Trader.ask(
  edit self,
  sandbox: SandboxId,
  top: LayerId,
  kept: Duration,
  expires: Duration,
  stands_in: Int? = none,
) -> Ask {
  ask = Ask {
    asker: @host,
    boot: @boot,
    number: @next_number,
    sandbox,
    top,
    kept,
    expires,
    stands_in,
  }

  @next_number += 1
  @open_asks.push(ask)
  ask
}

// An ask that gets no answer isn't repeated. The next plan finds the sandbox still missing.
pub fn Trader.expire(edit self, now: Duration) { @open_asks.retain(ask => now < ask.expires) }

pub fn Trader.give(self, ask: Ask, edit machine: Machine, edit journal: Journal) -> Parcel? {
  // What's sent is the sandbox that was asked for, which was unclaimed and is now gone.
  claim if result is some(parcel) {
    (old machine).rack.sandboxes.get(ask.sandbox.serial) == parcel.sandbox
      and parcel.sandbox.owner is none
      and not machine.rack.sandboxes.has(ask.sandbox.serial)
  }

  claim is_same_rack(old machine.rack, machine.rack)
    and keeps_students(old machine.rack, machine.rack)

  if ask.sandbox.boot != @boot { return none }
  Parcel { ask, sandbox: try machine.ship(ask.sandbox.serial, edit journal) }
}

// Drops the parcel if its ask is closed, or if students have since taken its room.
pub fn Trader.receive(
  edit self,
  parcel: Parcel,
  edit machine: Machine,
  edit journal: Journal,
) -> Serial? {
  claim (old @open_asks).has(parcel.ask) or (result is none and identical(machine, old machine))
  claim not @open_asks.has(parcel.ask)
  claim is_same_rack(old machine.rack, machine.rack)
    and keeps_students(old machine.rack, machine.rack)

  if not @open_asks.has(parcel.ask) { return none }
  @open_asks.retain(ask => ask != parcel.ask)
  kept = kept_setup(machine.rack.layers.value, parcel.sandbox, parcel.ask.top)
  serial = try machine.stock(parcel.ask.top, kept, edit journal)
  journal.push(:landed(parcel.ask.sandbox, serial))
  journal.push(:wasted(:undone, parcel.sandbox.built - kept))
  serial
}
