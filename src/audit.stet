// Checks, as a run goes, the rules that no single node can see the whole of.
import ./catalog { LayerId }
import ./desk { DeskEvent }
import ./ids { Boot, SandboxId }
import ./journal { Event }
import ./rack { Student }
import ./scenario { HostId }
import ./simulation { Entry }

pub type Violation =
  | reused         // A sandbox was given out twice, to students or to other hosts.
  | cloned         // A sandbox arrived without leaving, or twice.
  | not_the_owner  // A student started in a sandbox that they hadn't claimed.
  | not_present    // A student started before they arrived, or after they left.
  | not_ready      // A student started in a sandbox that was unfinished, gone or the wrong kind.
  | started_twice  // A student started while already in a sandbox.
  | taken_away     // A host destroyed a sandbox with its student in it, and not by crashing.

pub type Audit {
  given_out: Set<SandboxId> = Set(),  // These are never forgotten.
  in_transit: Set<SandboxId> = Set(),
  owners: Map<SandboxId, Student> = Map(),
  ready_for: Map<SandboxId, LayerId> = Map(),
  // The course that each asked for, whatever the desk says.
  present: Map<Student, LayerId> = Map(),
  running: Map<Student, SandboxId> = Map(),
}

pub fn Audit.new() -> Audit { Audit {} }

pub fn Audit.check(edit self, entry: Entry) {
  match entry {
    :arrived(request) => @present[request.student] = request.course
    :left(student) => {
      @present.swap_remove(student)
      @running.swap_remove(student)
    }
    :at_desk(event) => @check_desk(event)
    :at_host(host, boot, event) => @check_host(host, boot, event)
    :stranded(_) | :crashed(_) => {}
  }
}

fn Audit.check_desk(edit self, event: DeskEvent) {
  match event {
    :started(request, sandbox) => {
      course = @present.get(request.student) else fail Violation.not_present
      if @owners.get(sandbox) != request.student { fail Violation.not_the_owner }
      if @ready_for.get(sandbox) != course { fail Violation.not_ready }
      if @running.put(request.student, sandbox) is not none { fail Violation.started_twice }
    }
    :interrupted(student, _) => @running.swap_remove(student)
    :sent(_, _, _) | :gave_up_on(_) => {}
  }
}

fn Audit.check_host(edit self, host: HostId, boot: Boot, event: Event) {
  match event {
    :claimed(serial, ticket) => {
      sandbox = SandboxId { host, boot, serial }
      if not @given_out.add(sandbox) { fail Violation.reused }
      @owners[sandbox] = ticket.student
    }
    :shipped(serial, _) => {
      sandbox = SandboxId { host, boot, serial }
      if not @given_out.add(sandbox) { fail Violation.reused }
      @in_transit.add(sandbox)
    }
    :landed(was, _) => if not @in_transit.swap_remove(was) { fail Violation.cloned }
    :readied(serial, top) => @ready_for[SandboxId { host, boot, serial }] = top
    :closed(serial, _, cause) => {
      sandbox = SandboxId { host, boot, serial }
      is_occupied = @running.get(@owners[sandbox]) == sandbox
      if is_occupied and cause is not :crashed { fail Violation.taken_away }
      @ready_for.swap_remove(sandbox)
    }
    :worked(_) | :wasted(_, _) | :dropped_layer(_, _, _) | :begun(_, _) | :specialized(_, _) => {}
  }
}
