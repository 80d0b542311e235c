# Notes

## Open questions
- **Is the first bed that a backward particle meets its origin?** SPEC.md says only "likely
  origins". A trace mirrors a release: a particle stops at the first bed that it's over while its
  age is one at which it could have settled. So a near bed can hide a far one behind it, and a trace
  ranks beds but isn't the exact inverse of a release.
- **Does a raft catch every larva that passes?** SPEC.md gives no catch rate, so a raft catches
  every larva of the right age that's in its cells at the end of a step. The counts compare rafts,
  and don't forecast a harvest.
- **Who supplies the bay?** The association does, as one file that the server reads when it starts.
  That file also lists the beds and rafts. Callers can't change it, and they don't sign in.

## Rules that must always hold
1. Every particle that I release is counted exactly once: as drifting, settled, expired or gone to
   sea.
2. No particle crosses land, or is shown on it.
3. No particle settles too young.
4. My study comes out the same however I pause it, and whatever other studies run beside it.
5. I'm never sent a day that I haven't given credit for.
6. The table says where the particles that I watched really settled.
