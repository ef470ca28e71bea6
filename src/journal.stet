// What a host writes down as it works. The report and the audit read this, and no node does.
import ./catalog { LayerId }
import ./ids { SandboxId }
import ./rack { Serial, Ticket }

// The ways that preparation goes to waste.
pub table Waste | label: Str {
  unclaimed     | "never claimed"
  undone        | "undone to specialize"
  abandoned     | "claimed, never entered"
  crashed       | "lost in a crash"
  dropped       | "lost in a move"
}

pub type Event =
  | worked(time: Duration)
  | wasted(cause: Waste, time: Duration)
  | dropped_layer(layer: LayerId, time: Duration, cause: Waste)  // It's waste if nobody ran on it.
  | begun(serial: Serial, top: LayerId)
  | specialized(serial: Serial, top: LayerId)
  | shipped(serial: Serial, built: Duration)
  | landed(was: SandboxId, serial: Serial)
  | claimed(serial: Serial, ticket: Ticket)
  | readied(serial: Serial, top: LayerId)
  | closed(serial: Serial, built: Duration, cause: Waste)  // It's waste if nobody had got in.

pub type Journal = List<Event>
