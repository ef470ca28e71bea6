// Carries out a host's own orders from the latest plan.
//
// Most are followed at once. But a plan counts on sandboxes that are still to leave or arrive, so
// the agenda remembers the orders that wait for those, until the next plan replaces them.
//
// Students may have taken sandboxes or space since the reports were made. An order that no longer
// works is dropped, and the next plan will see what's still missing.
import ./journal { Journal }
import ./machine { Machine }
import ./messages { Register }
import ./plan { Order }
import ./rack { Serial, is_same_rack, keeps_students }

pub type Agenda {
  starts: Map<Serial, Duration> = Map(),  // When the lesson of each wanted sandbox starts.
  held_up: List<Order> = [],              // These wait for promised sandboxes to leave.
  awaited: Map<Size, Order> = Map(),      // By ask, those that wait for a sandbox to arrive.

  // By ask, the sandboxes that have arrived since the host's last report. A plan that's made from
  // that report has them still on their way.
  landed: Map<Size, Serial> = Map(),
}

pub fn Agenda.new() -> Agenda { Agenda {} }

// Replaces the last plan's orders with these. The host has already asked for what it's to fetch.
pub fn Agenda.begin(
  edit self,
  orders: [Order],
  edit machine: Machine,
  edit register: Register,
  edit journal: Journal,
) {
  claim is_same_rack(old machine.rack, machine.rack)
    and keeps_students(old machine.rack, machine.rack)

  // This comes first, so that one order doesn't evict the sandbox that another needs.
  machine.want(orders.filter_map(order => {
    if order.source is :on_its_way(ask) { @landed.get(ask) } else { order.source.serial() }
  }))

  // The plan counts on the space of the layers that come off, so they all go before any are added.
  for order in orders {
    if order.source is :specialize(serial) { machine.strip(serial, order.top, edit journal) }
    if order.source is :give_up(serial) { machine.give_up(serial, edit journal) }
  }

  @starts.clear()
  @held_up.clear()
  @awaited.clear()
  var wanted = List<Serial>()
  for order in orders {
    if @take_on(order, edit machine, edit register, edit journal) is some(serial) {
      wanted.push(serial)
    }
  }

  machine.want(@in_turn(wanted, machine.reserved))
}

// Tries the orders that are held up again, once a sandbox has left.
pub fn Agenda.on_departure(
  edit self,
  edit machine: Machine,
  edit register: Register,
  edit journal: Journal,
) {
  claim is_same_rack(old machine.rack, machine.rack)
    and keeps_students(old machine.rack, machine.rack)

  for order in @held_up.take() {
    _ = @take_on(order, edit machine, edit register, edit journal)
  }
}

// Follows the order that was waiting for an ask, if any, once that has arrived as `serial`.
pub fn Agenda.on_arrival(
  edit self,
  ask: Size,
  serial: Serial,
  edit machine: Machine,
  edit register: Register,
  edit journal: Journal,
) {
  claim is_same_rack(old machine.rack, machine.rack)
    and keeps_students(old machine.rack, machine.rack)

  @landed[ask] = serial
  order = @awaited.get(ask) else return
  _ = @take_on(order, edit machine, edit register, edit journal)
}

// The host has reported to its peers, so later plans will know what has arrived.
pub fn Agenda.forget_landed(edit self) { @landed.clear() }

// Returns these sandboxes in the order that the builder is to finish them, which is the earliest
// lesson's first. Those that are reserved for shares go before them all.
pub fn Agenda.in_turn(self, wanted: [Serial], reserved: Set<Serial>) -> List<Serial> {
  shares = wanted.filter(serial => reserved.has(serial))
  others = wanted.filter(serial => not reserved.has(serial))
  [shares, others].flat_map(part => plan.in_lesson_order(part, serial => @starts.get(serial)))
}

// Follows an order or holds it up, and returns the sandbox that it's to have. One that needs room
// is held up if it doesn't fit until promised sandboxes leave, or if an earlier one is waiting.
fn Agenda.take_on(
  edit self,
  order: Order,
  edit machine: Machine,
  edit register: Register,
  edit journal: Journal,
) -> Serial? {
  claim is_same_rack(old machine.rack, machine.rack)
    and keeps_students(old machine.rack, machine.rack)

  may_wait = order.source is :scratch | :specialize(_) and not machine.promised.is_empty()
  is_behind = may_wait and not @held_up.is_empty()
  if not is_behind and @follow(order, edit machine, edit journal) is some(serial) {
    @note(serial, order, edit register)
    if order.purpose is :share(lesson) {
      machine.add_reserved(serial)
      register.in_shares.increment(lesson)
    }

    return serial
  }

  if not may_wait { return none }
  @held_up.push(order)
  base = try order.source.serial()
  @note(base, order, edit register)
  base
}

// Notes which lesson a sandbox is for.
fn Agenda.note(edit self, serial: Serial, order: Order, edit register: Register) {
  if order.start is some(start) { @starts[serial] = start }
  if order.purpose is :stand_in(lesson) { register.stand_ins[serial] = lesson }
}

// Returns the sandbox that meets the order, if it's on this host by now.
fn Agenda.follow(edit self, order: Order, edit machine: Machine, edit journal: Journal) -> Serial? {
  claim is_same_rack(old machine.rack, machine.rack)
    and keeps_students(old machine.rack, machine.rack)

  Order { top, may_evict, .. } = order
  match order.source {
    :keep(serial) => serial
    :give_up(_) => none
    :specialize(serial) => {
      if machine.specialize(serial, top, edit journal, may_evict) { serial } else { none }
    }
    :scratch => {
      serial = try machine.stock(top, 0s, edit journal, may_evict)
      journal.push(:begun(serial, top))
      serial
    }
    :on_its_way(ask) => {
      @awaited[ask] = order
      serial = try @landed.get(ask)

      // A share may have taken it since it arrived.
      if machine.reserved.has(serial) { return none }

      // It may have been asked for before its class fell due.
      if machine.rack.sandboxes.get(serial)?.top != top {
        _ = machine.specialize(serial, top, edit journal, may_evict)
      }

      serial
    }
    :fetch(_, _) => panic("the host asks for it first, and then it's on its way")
  }
}
