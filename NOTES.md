# Notes

## Open questions
- **Is the first bed that a backward particle meets its origin?** SPEC.md says only "likely
  origins". A trace mirrors a release: a particle stops at the first bed that it's over while its
  age is one at which it could have settled. So a near bed can hide a far one behind it, and a trace
  can disagree with a release. In the example, a trace from Otter puts Church Rocks first (11,646 to
  10,907 of 30,000), but a release stocks Otter more from Long Sand (14,827 to 12,869 of 99,999).
  The alternative is to score every bed that a particle passes, which puts Long Sand first (18,646
  to 16,631). A particle would then count for several beds, and not just once.
- **Does a raft catch every larva that passes?** SPEC.md gives no catch rate, so a raft catches
  every larva of the right age that's in its cells at the end of a step. So the counts don't
  forecast a harvest, and a raft takes larvae from those behind it, which can change the ranking. In
  the example, Otter beats Heron by 32,058 to 26,777 of 99,999, but with each as the bay's only raft
  Heron wins, by 44,847 to 44,014. The alternative is a catch rate in the bay's file.
- **Who supplies the bay?** The association does, as one file that the server reads when it starts.
  That file also lists the beds and rafts. Callers can't change it, and they don't sign in. So one
  caller on the server's own network can take all of its places, one for each 128 MB of memory, and
  keep them by pausing. The alternative is a quota for each address, or a limit on a pause.
- **Is a bias of about 5% beside the shore acceptable?** Sliding along the shore gathers particles
  in corners. In still water with narrow channels and the most mixing that a step allows, cells held
  95% to 106% of their even share. The alternative is to move along one axis at a time, which would
  change the studies that seeds give today.

## Rules that must always hold
1. Every particle that I release is counted exactly once: as drifting, settled, expired or gone to
   sea.
2. No particle crosses land, or is shown on it.
3. No particle settles too young.
4. My study comes out the same however I pause it, and whatever other studies run beside it.
5. I'm never sent a day that I haven't given credit for.
6. The table says where the particles that I watched really settled.

## Other rules
- The water is one flat layer. Larvae don't swim, and die only of age.
- All of a study's particles are released at once, anywhere in their source's cells. Every bed
  releases the same number, whatever its size.
- A particle's track depends on the bay, the seed, the start, its source and its number within that
  source. Releasing more particles, or from more beds, doesn't change it.
- Currents are blended between cell centers and between frames. Any that are given on land count
  as 0.
- The server picks the step: the longest, up to 10 minutes and one frame, that divides an hour and
  in which neither the current nor the mixing goes over half a cell. A bay in which one second is
  too long is refused. So is one whose frames make the step shorter than about a second for each
  kilometer of a cell's side, since slow currents would be rounded away.
- A particle that meets the shore slides along it, or waits. It's never stranded.
- A particle that leaves the chart is gone for good, even if the next flood would have brought it
  back. So the chart should reach well out to sea.
- A particle can settle at exactly the youngest or the oldest age, but not before its first step.
  The oldest age is at most 366 days.
- A particle that has a fate is still listed each day, at the place where it met it.
- A bay has 1 to 10,000 beds and as many rafts, with names of up to 64 bytes. Two rafts can't share
  a cell, and nor can two beds, but a raft may be over a bed. A bad file stops the server from
  starting, with exit code 2.
- A request's list of beds has to fit in its line, which is about 970 of the longest names. For
  more, release from every bed or split the list among calls.
- `links` leaves out pairs with no particles. Ties there and in `ranking` keep the file's order.
- One request can give up to 1,000,000 days of credit, and credit adds up.
- Credit for a call that isn't open is ignored, and canceling one is still answered `canceled`.
- Calls belong to their connection, and end with it. A client that closes only its sending side
  still gets the days that it gave credit for.
- To pause, withhold credit or stop reading, for as long as you like. Not reading pauses all of the
  connection's calls, and its requests wait too.
- A connection is closed after 60 seconds of silence partway through a line, or before its first
  study. Once it has had a study, it's closed for silence only to make room in a full server, and
  only after more than 60 seconds with no call open.
- A shutdown ends open studies without a table. A client that's reading gets a `goodbye`.
