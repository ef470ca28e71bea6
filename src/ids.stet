// Names that mean the same thing on every node.
import ./rack { Serial }
import ./scenario { HostId }

// How many times a host has started before. It's the one thing that survives a crash, and it lets
// the host ignore messages that were meant for its earlier life.
pub type Boot = Size

// No id is used twice. A sandbox that moves gets a new one from the host that takes it in.
pub data SandboxId { host: HostId, boot: Boot, serial: Serial }
