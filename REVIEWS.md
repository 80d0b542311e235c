# Reviews

## 2027-01-09, at 41b3d05

I found one bug, which needs a full server. I ran the built server on real sockets, and tried:

- About 60 odd requests, with bad winds, repeated members, extreme numbers and lines at the limit.
- Drift and mixing against known answers, in cells from 1 m to 100 km. 488 releases and traces in
  generated bays and winds, checked for land, ages, counts and rankings. README.md's figures.
- Traces against releases, and a drift against the same edit to the bay's file.
- Pauses with split or queued requests, a flood of releases, several callers, a full server, a
  shutdown while busy, a restart, and a second server on the same port.
- Bay files that are cut short, doubled or wrong, one of 156 MB, and 10,000 beds by 10,000 rafts.

### Bug: a reader that pauses loses the end of its study when the server fills

**Input.** Serve example/bay.json.

1. Send this, and read nothing:
   `{"type":"release","call":1,"seed":1,"particles_per_bed":100,"credit":99}`
2. After 80 seconds, open connections until the server is full (188 places here), each with
   `{"type":"release","call":1,"seed":1,"particles_per_bed":1}`. Keep them open.
3. At 100 seconds, read the first connection, and send `{"type":"credit","call":1,"days":1}` after
   each `day`. Or send nothing, and read at eight minutes.

**Right answer.** All 60 messages, through day 28 and the table, as both readers get when step 2 is
left out. SPEC.md says that pausing never changes a stream's outcome, and NOTES.md that you may stop
reading "for as long as you like". NOTES.md lets a full server close a connection with no call open,
but this reader hasn't been given its table, so it can't know that its call has closed.

**What it did.** The first reader got 38 messages, ending in day 18, and then the end of the stream.
The second got 35, through day 16, and then a reset. Neither got a table or a `goodbye`. The size
matters, and may vary by machine: with 300 particles for each bed, both got everything.

### For the owner to decide

1. **In a wind, a trace can point to the wrong bed.** It goes back against the wind just as the
   ticket asks, so I haven't called this a bug. But a wind gathers larvae along a shore, and going
   back from there doesn't retrace where they came from. Should a trace allow for that, or warn?
   - In the example with `{"east":-5}`, seed 1 and 1,000 particles, a release brings Seal 194 larvae
     from North Cove, 52 from Church Rocks and 27 from Long Sand. A trace from Seal ranks Long Sand
     first with 269, then North Cove 187 and Church Rocks 143. Seeds 2 and 3 agree. It isn't one bed
     hiding another, since the order is still reversed with one bed in the file at a time. In a
     calm, both put North Cove first.
   - Take a still inlet, `...........#` between two rows of land, with cells of 1,000 m, a mixing of
     1 and ages of 120 to 240 hours. Its bed is at [7500,1500] and its raft at [10500,1500]. With
     `{"east":50}`, a release settles all 1,000 larvae on the raft. A trace from that raft gives the
     bed 0, and says that all 1,000 came from the sea.
2. **A larva can cross a raft's corner between two steps, and not reach it.** So catches jump where a
   wind shortens the step. In open cells of 500 m, with a mixing of 1 and a current of 416 mm/s both
   east and north, a raft 20 cells down the diagonal caught 13,646 of 20,000. With
   `{"east":1,"north":1}` it caught 14,477, or 6% more. Is that close enough for comparing winds?
3. **A drift doesn't cancel an equal current in a narrow channel,** since only the current fades at
   the shore. In src/strait.json, whose current is 40 mm/s east, `{"east":-40}` carried Middle's
   larvae 849 m west in a day, on average.
4. **The current is rounded down, and the drift isn't.** In the ticket's case 2, with
   `frame_seconds` changed to 1, particles that should stay put go 35 m west a day. In cells of
   100 km with frames 180 seconds apart, a current of 1 mm/s loses 47%. With hourly frames and cells
   of up to 10 km, I saw under 40 m in 30 days.
5. **One caller can fill the server,** with a paused study of one larva for each bed on each
   connection, as in step 2 above. Everyone else is then told that it's full.

## 2027-01-09, at db4e0e0

I found no new bug. The one above is still open, since the code hasn't changed. I ran the built
server on real sockets, and tried what that review didn't:

- About 40 odd lines, mostly layouts: points on a cell's edge, odd names and wrong shapes.
- 150 generated layouts of up to 100 rafts, in winds, against the positions shown, the same rafts at
  0 percent, one raft alone and another order. Catches at 1, 30 and 99 percent.
- 64 calls on one connection, with random credit, cancels and reused numbers, against each alone.
- Pauses of 20 minutes, by credit and by not reading. Paused, half-closed and returning readers, and
  a split line, in a full server. 600 clients that vanish, and 600 unread replies of 1.3 MB.
- A server that's suspended for 70 seconds while busy, and a shutdown with slow readers.
- A bay's file through a link or a pipe, with a byte order mark, with unknown fields, and of 923 MB,
  which loads in 11 seconds and then holds 6 GB.
- Mixing in inlets, tides that only go to and fro, slanting shores, and 66 seeds for shared tracks.

### For the owner to decide

All figures are for seed 1 and 1,000 particles, for each bed in a release. Seeds 2 and 3 agree
where I say so.

1. **A wind traps larvae in the steps of a slanting shore.** NOTES.md lets a particle wait at the
   shore, so I haven't called this a bug. But it accepts a gathering "by about 5%", and in a wind it
   can be nearly all of them. Should larvae slide along such a shore, or README.md warn of it?
   - Take still water of 40 by 20 cells of 500 m, with a mixing of 1, ages of 24 to 96 hours, and a
     bed at [750,750]. With land in the south row, a raft at [11250,750] and
     `{"east":97,"north":-24}`, the raft catches all 1,000 by day 2. Now turn the shore and the wind
     together by 14 degrees: land where `row <= column / 4`, counting from 0 at the south-west, the
     raft at [10750,3250], and `{"east":100}`. It catches 73, and the rest expire, mostly in the
     steps' corners. Seeds 2 and 3 agree.
   - In the example with `{"east":20}`, 2 of 3,000 larvae settle, and 2,738 expire in one cell at
     the bay's head. `{"north":20}` settles 1. So a ranking says little at a 25th of the range.
2. **The example's chart is too short to rank Seal and Tern.** NOTES.md says that a larva which
   leaves the chart never comes back, but README.md doesn't. The example gives Tern 254 and Seal 121,
   with 624 at sea. Add 12 columns to the west, with the first column's land and east current, and
   Seal has 425 and Tern 306, with 16 at sea. Seeds 2 and 3 agree, and 24 columns change little. So
   README.md's "Seal's catch rises from 121" starts from under a third of that catch.
3. **A trace can put the wrong bed first in a calm too.** README.md says to rank beds by a release,
   but its own trace from Otter shows the gap: Church Rocks 430 and Long Sand 343, where a release
   gives Long Sand 448 and Church Rocks 390. A trace also favors a large bed, though every bed
   releases the same number. In an open current, a bed of 21 cells beat one of a single cell by 540
   to 285 in a trace, and lost by 209 to 309 in a release. Seeds 2 and 3 agree on both.
4. **A tide of just two frames can creep.** With 1,000 mm/s east and then west, in cells of 2,000 m
   with no mixing, a larva should come back to where it was. With frames 22,500 seconds apart, it
   was 432 m too far west after 28 days, and with 900 seconds, 269 km. With 4 or 12 frames to a tide
   of 12.4 hours, it was within 6 m, so a real survey is unlikely to meet this.
5. **A last request with no newline is dropped in silence.** A client that sends
   `{"type":"describe","call":1}` and closes its sending side gets no reply and no `goodbye`.
