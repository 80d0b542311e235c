# Notes

## Open questions
- Should the smaller part of a drift make a slide too? The ticket says "the east or the north part",
  and doesn't say what happens when a slide and the other part pull different ways. Adding them
  would hold larvae at any island in a diagonal wind, so the larger part wins, or east in a tie. The
  smaller could then never get a larva anywhere, so it makes no slide.
- The ticket says that a smooth tide of 12.4 hours mustn't be refused. I took that to leave alone
  the older refusal of frames that are too close for their cells, such as 5 seconds in cells of
  10 km. Is a tide ever surveyed that finely?

## Rules that must always hold
1. Every particle that I release is counted exactly once: as drifting, settled, expired or gone to
   sea.
2. No particle crosses land, or is shown on it, in any wind.
3. No particle settles too young.
4. My study comes out the same however I pause it, and whatever other studies run beside it. It
   reaches me whole however long I pause, and however full the server gets.
5. I'm never sent a day that I haven't given credit for.
6. The table says where the particles that I watched really settled.
7. With the rest of my request the same, taking a raft away or lowering its percent never lowers
   what any other raft catches.
8. Until it settles, each larva follows the same track in every layout, and without one.
9. In open water, my particles move by the current and the whole of the drift that I asked for.
   With no mixing and the same current in every cell, each day ends within 2 mm/s of that.
10. A study with no drift, or with 0 in both parts, answers byte for byte as it did before there
    were winds, and a trace as it did before there were slides. Both are as fast. The exception is a
    bay whose tide could creep, and the example isn't one.

## Other rules
- The water is one flat layer. Larvae don't swim, and die only of age.
- All of a study's particles are released at once, anywhere in their source's cells. Every bed
  releases the same number, whatever its size.
- A particle's track depends on the bay, the seed, the start, the wind, its source and its number
  within that source. Releasing more particles, or from more beds, doesn't change it.
- Currents are blended between cell centers and between frames. Any that are given on land count
  as 0. A wind's drift is at full strength right up to the shore.
- The server picks the step: the longest, up to 10 minutes and one frame, that divides an hour and
  in which neither the current nor the mixing goes over half a cell. A bay in which one second is
  too long is refused. So is one whose frames make the step shorter than about a second for each
  kilometer of a cell's side, since slow currents would be rounded away.
- If the bay's fastest current and the larger part of a study's drift would together go over half a
  cell in that step, the study takes the longest shorter one in which they don't, down to half a
  second. So no drift in range is refused or cut down, in any bay. Such a study takes longer, and
  its larvae mix as strongly but by other random moves.
- A step takes the current at its halfway time. But if that could be out by over 2 mm/s in a day, in
  any one cell, from any start and in any wind, every study of that bay takes the step's mean. The
  server works that out as it starts, allowing for the worst rounding. If a large and jagged tide
  would need more than a few seconds of that, it's averaged too.
- A drift is never rounded away, however wide the cells. What's too fine for one step is carried
  over to the next.
- A part of a `wind_drift` that's null is refused, since it isn't a whole number.
- A particle that meets the shore goes along it by the part of its move that isn't blocked, or
  waits. It's never stranded. In a calm that gathers particles in corners, by about 5% in narrow
  channels, which is accepted.
- A slide around a step is at the speed of the wind's drift alone, so a light wind makes a slow one
  in any tide. The current and the mixing still act during it. A larva slides only while the land
  is within reach of one step and its mixing. With a mixing of 1, that's about half of the time in a
  drift of 10 mm/s, and nearly all of it in one of 100.
- A particle can settle at exactly the youngest or the oldest age, but not before its first step.
  The oldest age is at most 366 days.
- A larva reaches a raft when it ends a step in one of its cells, still drifting and of an age to
  settle. Without a layout, it settles there. In a layout, it has one chance at each raft, and one
  that's let by at the oldest age has reached the raft and expires.
- Whether a layout's raft takes a larva depends on the seed, the larva's bed and number, and the
  raft's name and percent. So moving a raft or reordering a layout keeps each larva's luck, and
  renaming a raft draws it afresh. A raft takes every larva that it would at a lower percent.
- A particle that has a fate is still listed each day, at the place where it met it.
- A bay has 1 to 10,000 beds and as many rafts, with names of up to 64 bytes. Two rafts can't share
  a cell, and nor can two beds, but a raft may be over a bed. A bad file stops the server from
  starting, with exit code 2.
- A request's list of beds has to fit in its line, which is about 970 of the longest names. For
  more, release from every bed or split the list among calls.
- A layout's points have to fit in that line too. A raft that's given by name alone may be of any
  size. A `rafts` or an `at` that's null counts as left out.
- `links` leaves out pairs with no particles. Ties there and in `ranking` keep the file's order, or
  for a layout's rafts the layout's, after `reached` in `ranking`.
- One request can give up to 1,000,000 days of credit, and credit adds up.
- Credit for a call that isn't open is ignored, and canceling one is still answered `canceled`.
- Calls belong to their connection, and end with it. A client that closes only its sending side
  still gets the days that it gave credit for.
- To pause, withhold credit or stop reading, for as long as you like. Not reading pauses all of the
  connection's calls, and its requests wait too.
- There's no quota for a caller, so one can take all of the server's places, one for each 128 MB of
  memory, and keep them by staying connected.
- A connection is closed after 60 seconds of silence partway through a line, or before its first
  study. Once it has had a study, it's never closed for silence between lines, and never to make
  room for a newcomer.
- A shutdown ends open studies without a table. A client that's reading gets a `goodbye`.
