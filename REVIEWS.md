# Reviews

## 2027-01-09, at 41b3d05

I found one bug, which needs a full server. I ran the built server on real sockets, and tried:

- About 60 odd requests, with bad winds, repeated members, extreme numbers and lines at the limit.
- Drift and mixing against known answers, in cells from 1 m to 100 km. 488 releases and traces in
  generated bays and winds, checked for land, ages, counts and rankings. README.md's figures.
- Traces against releases, and a drift against the same edit to the bay's file.
- Pauses with split or queued requests, a flood of releases, several callers, a full server, a
  shutdown while busy, a restart, and a second server on the same port.
- Bay files that are cut short, doubled or wrong, one of 156 MB, and 10,000 beds by 10,000 rafts.

### Bug: a reader that pauses loses the end of its study when the server fills

**Input.** Serve example/bay.json.

1. Send this, and read nothing:
   `{"type":"release","call":1,"seed":1,"particles_per_bed":100,"credit":99}`
2. After 80 seconds, open connections until the server is full (188 places here), each with
   `{"type":"release","call":1,"seed":1,"particles_per_bed":1}`. Keep them open.
3. At 100 seconds, read the first connection, and send `{"type":"credit","call":1,"days":1}` after
   each `day`. Or send nothing, and read at eight minutes.

**Right answer.** All 60 messages, through day 28 and the table, as both readers get when step 2 is
left out. SPEC.md says that pausing never changes a stream's outcome, and NOTES.md that you may stop
reading "for as long as you like". NOTES.md lets a full server close a connection with no call open,
but this reader hasn't been given its table, so it can't know that its call has closed.

**What it did.** The first reader got 38 messages, ending in day 18, and then the end of the stream.
The second got 35, through day 16, and then a reset. Neither got a table or a `goodbye`. The size
matters, and may vary by machine: with 300 particles for each bed, both got everything.

### For the owner to decide

1. **In a wind, a trace can point to the wrong bed.** It goes back against the wind just as the
   ticket asks, so I haven't called this a bug. But a wind gathers larvae along a shore, and going
   back from there doesn't retrace where they came from. Should a trace allow for that, or warn?
   - In the example with `{"east":-5}`, seed 1 and 1,000 particles, a release brings Seal 194 larvae
     from North Cove, 52 from Church Rocks and 27 from Long Sand. A trace from Seal ranks Long Sand
     first with 269, then North Cove 187 and Church Rocks 143. Seeds 2 and 3 agree. It isn't one bed
     hiding another, since the order is still reversed with one bed in the file at a time. In a
     calm, both put North Cove first.
   - Take a still inlet, `...........#` between two rows of land, with cells of 1,000 m, a mixing of
     1 and ages of 120 to 240 hours. Its bed is at [7500,1500] and its raft at [10500,1500]. With
     `{"east":50}`, a release settles all 1,000 larvae on the raft. A trace from that raft gives the
     bed 0, and says that all 1,000 came from the sea.
2. **A larva can cross a raft's corner between two steps, and not reach it.** So catches jump where a
   wind shortens the step. In open cells of 500 m, with a mixing of 1 and a current of 416 mm/s both
   east and north, a raft 20 cells down the diagonal caught 13,646 of 20,000. With
   `{"east":1,"north":1}` it caught 14,477, or 6% more. Is that close enough for comparing winds?
3. **A drift doesn't cancel an equal current in a narrow channel,** since only the current fades at
   the shore. In src/strait.json, whose current is 40 mm/s east, `{"east":-40}` carried Middle's
   larvae 849 m west in a day, on average.
4. **The current is rounded down, and the drift isn't.** In the ticket's case 2, with
   `frame_seconds` changed to 1, particles that should stay put go 35 m west a day. In cells of
   100 km with frames 180 seconds apart, a current of 1 mm/s loses 47%. With hourly frames and cells
   of up to 10 km, I saw under 40 m in 30 days.
5. **One caller can fill the server,** with a paused study of one larva for each bed on each
   connection, as in step 2 above. Everyone else is then told that it's full.
