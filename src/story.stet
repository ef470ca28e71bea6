// Tells what happens in a run, a line at a time.
import printf
import ./catalog { LayerId }
import ./desk { DeskEvent }
import ./ids { SandboxId }
import ./journal { Event }
import ./rack { Serial }
import ./report
import ./scenario { School }
import ./simulation { Entry }

// Returns none for an entry that's only bookkeeping.
pub fn line(school: School, now: Duration, entry: Entry) -> Text? {
  what = match entry {
    :arrived(request) =>
      "student {request.student} presses Run for {course(school, request.course)}"
    :stranded(student) => "student {student} has had no sandbox since a crash"
    :left(student) => "student {student} leaves"
    :crashed(host) => "{school.hosts[host].name} crashes"
    :at_desk(event) => at_desk(school, event)
    :at_host(host, boot, event) =>
      try at_host(school, event, serial => SandboxId { host, boot, serial })
  }

  printf.replace_control_chars("{report.seconds(now).pad_start(7)}  {what}")
}

fn course(school: School, top: LayerId) -> Str { school.layers.layers[top].name }

fn name(school: School, id: SandboxId) -> Text {
  "{school.hosts[id.host].name}/{id.boot}.{id.serial}"
}

fn at_desk(school: School, event: DeskEvent) -> Text {
  match event {
    :sent(request, host, estimate) => {
      wait = report.seconds(estimate)
      "student {request.student} is sent to {school.hosts[host].name}, with {wait} s to go"
    }
    :started(request, sandbox) => "student {request.student} starts in {name(school, sandbox)}"
    :interrupted(student, _) => "student {student} is interrupted"
    :gave_up_on(host) => "the desk gives up on {school.hosts[host].name}"
  }
}

fn at_host(school: School, event: Event, id: fn(Serial) -> SandboxId) -> Text? {
  match event {
    :begun(serial, top) => "{name(school, id(serial))} is begun for {course(school, top)}"
    :specialized(serial, top) =>
      "{name(school, id(serial))} is specialized for {course(school, top)}"
    :shipped(serial, _) => "{name(school, id(serial))} is sent to another host"
    :landed(was, serial) => "{name(school, was)} arrives as {name(school, id(serial))}"
    :claimed(serial, ticket) => "{name(school, id(serial))} is claimed for student {ticket.student}"
    :closed(serial, _, _) => "{name(school, id(serial))} is destroyed"
    :worked(_) | :wasted(_, _) | :dropped_layer(_, _, _) | :readied(_, _) => none
  }
}
