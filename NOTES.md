# Notes

## Open questions about the spec
- **Who sends a student to a host?** The spec doesn't say. Here one front desk does, going by what
  the hosts last reported. Hosts crash and messages get lost, but the desk never fails.
- **Does a host have room if it's full of sandboxes that nobody has claimed?** Here it does: those
  give way to a student, even if they were built for a later class.
- **When is a sandbox used?** Here it's from the moment that it's claimed. If the student never gets
  in, it's still destroyed, and not offered to anyone else.

## Rules that must always hold
1. My sandbox is mine alone. Nobody had it before me, and nobody gets it after me.
2. A host never holds more than fits, and a layer that its sandboxes share counts once.
3. I'm sent to the host with room that has the shortest estimated preparation left for me.
4. I start in a finished sandbox for my own course, and it's never taken away to make room.
5. A crash or a lost claim may delay me, but once the trouble is over I start, if a host has room.
6. The report adds up: it counts every student, and every second of preparation as used or wasted.
