// What it's worth to turn a waiting sandbox into one of another kind, and which is the best to use.
//
// A student, a share and a plan all rank sandboxes by this. They differ in which they may take, and
// in which of two equals they do: a student the oldest, and preparation the newest. Neither saves
// more work, but a trace names the one that's taken.
import ./catalog { Catalog, LayerId }
import ./rack { Sandbox }

// How much of the sandbox's setup would be kept, and how much undone.
pub data Reuse { kept: Duration, undone: Duration, is_same_kind: Bool }

// Returns how much of its setup a sandbox keeps if it's turned into one for `top`. Layers that the
// two don't share are taken off.
pub fn kept_setup(layers: Catalog, sandbox: Sandbox, top: LayerId) -> Duration {
  min(sandbox.built, layers.shared_setup_time(sandbox.top, top))
}

// Returns none if the sandbox is of no use: it's of another kind, and would keep no setup.
pub fn of(layers: Catalog, sandbox: Sandbox, top: LayerId) -> Reuse? {
  kept = kept_setup(layers, sandbox, top)
  if kept == 0s and sandbox.top != top { return none }
  Reuse { kept, undone: sandbox.built - kept, is_same_kind: sandbox.top == top }
}

// The greatest is the best: it keeps the most, and of those it undoes the least.
pub fn Reuse.saving(self) -> (Duration, Duration) { (@kept, -@undone) }

// Of those that save as much, one that's already of the right kind is the best.
pub fn Reuse.rank(self) -> ((Duration, Duration), Bool) { (@saving(), @is_same_kind) }
