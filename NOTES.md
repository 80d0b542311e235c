# Notes

## Rules that must always hold
1. Every particle that I release is counted exactly once: as drifting, settled, expired or gone to
   sea.
2. No particle crosses land, or is shown on it, in any wind.
3. No particle settles too young.
4. My study comes out the same however I pause it, and whatever other studies run beside it. It
   reaches me whole however long I pause, and however full the server gets.
5. I'm never sent a day that I haven't given credit for.
6. The table says where the particles that I watched really settled.
7. Until it settles, each larva follows the same track in every layout, and without one. With the
   rest of my request the same, taking a raft away or lowering its percent never lowers what any
   other raft catches.
8. In open water, my particles move by the current and the whole of the drift that I asked for. No
   drift in range is refused, cut down or rounded away, in any bay. With no mixing and the same
   current in every cell, each day ends within 2 mm/s of that.

## Other rules

### Larvae
- Larvae don't swim, and die only of age.
- All of a study's particles are released at once, anywhere in their source's cells. Every bed
  releases the same number, whatever its size.
- A particle's track depends on the bay, the seed, the start, the wind, its source and its number
  within that source. Releasing more particles, or from more beds, doesn't change it.
- Whether a layout's raft takes a larva depends on the seed, the larva's bed and number, and the
  raft's name and percent. So moving a raft or reordering a layout keeps each larva's luck, and
  renaming a raft draws it afresh. A raft takes every larva that it would at a lower percent.
- A particle can settle at exactly the youngest or the oldest age, but not before its first step.
  One that a layout's raft lets by at the oldest age has reached that raft, and expires.
- A particle that has a fate is still listed each day, at the place where it met it.

### The water
- Currents are blended between cell centers and between frames. Any that are given on land count
  as 0.
- The server picks the step: the longest, up to 10 minutes and one frame, that divides an hour and
  in which neither the current nor the mixing goes over half a cell. A bay in which one second is
  too long is refused. If the bay's fastest current and the larger part of a study's drift would
  together go over half a cell, that study takes the longest shorter step in which they don't, down
  to half a second. Its larvae then mix as strongly, but by other random moves.
- A step takes the current at its halfway time. Every study of a bay takes the step's mean instead
  if any one cell could creep, from any start and in any wind, with the worst rounding. So does
  every study of a large and jagged tide that would take more than a few seconds to check at start.
- A particle that meets the shore goes along it by the part of its move that isn't blocked, or
  waits. It's never stranded. In a calm that gathers particles in corners, by about 5% in narrow
  channels, which is accepted.
- Only the larger part of a drift makes a slide, or its east part in a tie. The slide is at the
  speed of that part alone, so a light wind makes a slow one in any tide. The current and the mixing
  still act during it. A larva slides only while the land is within reach of one step and its
  mixing. With a mixing of 1, that's about half of the time in a drift of 10 mm/s, and nearly all of
  it in one of 100.

### The bay's file
- A bay has 1 to 10,000 beds and as many rafts, with names of up to 64 bytes. Two rafts can't share
  a cell, and nor can two beds, but a raft may be over a bed. The oldest age is at most 366 days.

### Requests and connections
- A request's beds and a layout's points have to fit in its line, which holds about 970 of the
  longest names. For more beds, release from every bed or split the list among calls. A raft that's
  given by name alone may be of any size.
- A `beds`, a `rafts` or an `at` that's null counts as left out. A part of a `wind_drift` that's
  null is refused, since it isn't a whole number.
- One request can give up to 1,000,000 days of credit, and credit adds up.
- Credit for a call that isn't open is ignored, and canceling one is still answered `canceled`.
- Calls belong to their connection, and end with it. A client that closes only its sending side
  still gets the days that it gave credit for.
- Not reading pauses all of a connection's calls, and its requests wait too.
- There's no quota for a caller, so one can take all of the server's places, one for each 128 MB of
  memory.
- A connection is closed after 60 seconds of silence partway through a line, or before its first
  study.
- A shutdown ends open studies without a table. A client that's reading gets a `goodbye`.
