// Tests that no tide creeps, and that one is averaged only if it would.
import json
import math { tau }
import random { Rng }
import server/scenarios
import ./bay { Survey }
import ./chart { CellMeters }
import ./client { daily_particles, in_wind, send }
import ./flow { Direction, follow }
import ./main { with_server }
import ./random_bays { random_survey }
import ./reader { release_in }
import ./samples { EvenBay, even_tide, example_file, open_coast, site_at }
import ./study { Day }
import ./tide { Tide, frame_of, open_water, survey_of, unaveraged }
import ./tide_survey { TideSurvey }
import ./wind { DriftSpeed, Wind, calm }

// How many meters a current has gone by this time, if it changes evenly from one speed to the next.
fn plain_distance(speeds: [Int], frame_seconds: Int, seconds: Int) -> F64 {
  (frames, rest) = (seconds.floor_div(frame_seconds), seconds.floor_mod(frame_seconds))
  at = frames.floor_mod(speeds.size)
  (first, now, next) = (speeds[0], speeds[at], speeds[(at + 1) % speeds.size])
  sum = frames.floor_div(speeds.size) * speeds.sum() + speeds[..at].sum()
  in_frames = F64(frame_seconds) * (F64(sum) + F64(now - first) / 2.0)
  in_rest = F64(rest) * (F64(now) + F64((next - now) * rest) / F64(2 * frame_seconds))
  (in_frames + in_rest) / 1000.0
}

// The speeds in each frame of one cycle of a smooth tide.
fn sine_speeds(frames: Size, top: Int) -> List<Int> {
  List.filled_by(frames, at => {
    speed = F64(top) * (tau * F64(at) / F64(frames)).sin()
    speed.round().to_int() else panic("a sine is bounded")
  })
}

// A tide that's the same in every cell, with its speeds in each frame.
data EvenTide { cell_meters: CellMeters, frame_seconds: Int, east: List<Int>, north: List<Int> }

// Most have frames that keep time with some step, or nearly do.
fn EvenTide.random(edit rng: Rng) -> EvenTide {
  frame_seconds = match rng.below(4) {
    0 => rng.between(1, 120)
    1 => rng.between(1, 40_000)
    2 => 50 * rng.between(1, 60)
    else => 300 * rng.between(1, 24) + rng.between(-1, 1)
  }

  (size, top) = (rng.between(2, 6), 20_000 >> rng.below(12))
  east = List.filled_by(size, _ => rng.between(-top, top))
  north = List.filled_by(size, _ => rng.between(-top, top) / 8)

  // The server refuses cells that are wider than this for their step.
  var step = min(frame_seconds, 600)
  while 3600 % step != 0 { step -= 1 }
  widest = min(1048 * step, 100_000)
  cell_meters = CellMeters(max(widest >> rng.below(8), 40))
  EvenTide { cell_meters, frame_seconds, east, north }
}

fn EvenTide.tide(self) -> Tide {
  currents = List.filled_by(@east.size, at => (@east[at], @north[at]))
  Tide.new(open_water(@cell_meters, 1), even_tide(["."], currents, @frame_seconds))
}

// Returns how many meters a point ends from where it should, along the worse axis.
fn EvenTide.miss(self, tide: Tide, days: Int, start: Int, direction: Direction, wind: Wind) -> F64 {
  chart = open_water(@cell_meters, 1)
  seconds = direction.sign * days * 86_400
  gone = follow(chart, tide, (0, 0), start, days * 86_400, direction, wind: wind)
  var worst = 0.0
  for (meters, speeds, drift) in [(gone.0, @east, wind.east), (gone.1, @north, wind.north)] {
    by_tide = plain_distance(speeds, @frame_seconds, start + seconds)
      - plain_distance(speeds, @frame_seconds, start)
    worst = max(worst, (F64(meters) - by_tide - F64(drift * seconds) / 1000.0).abs())
  }

  worst
}

fn EvenTide.check_days(self, days: Int, start: Int, direction: Direction, wind: Wind) {
  expect @miss(@tide(), days, start, direction, wind) <= F64(173 * days)
}

test "in open water, each day ends within 2 mm/s of where the frames and the drift say" (
  seed: Int,
  direction: Direction,
  any_wind: Wind,
) {
  var rng = random.new(seed)
  for _ in 0..5 {
    tide = EvenTide.random(edit rng)
    start = 60 * rng.between(0, 1_000_000_000)
    for wind in [calm, any_wind] { tide.check_days(rng.between(1, 2), start, direction, wind) }
  }
}

test "a smooth tide of 12.4 hours is accepted and followed, however fast and finely framed" {
  (size, top, cell_meters) = (each(3, 4, 12, 31, 62, 372), each(1000, 20_000), each(2000, 100_000))
  east = sine_speeds(size, top)
  tide = EvenTide { cell_meters, frame_seconds: 44_640 / size, east, north: east.reversed() }
  expect top > 1000 or not tide.tide().is_averaged
  for minute in 0..744 by 37 {
    tide.check_days(1, 60 * minute, :forward, Wind { east: 500 })
  }
}

// The halfway current's worst miss in a day, in every step that a wind gives, and from every start
// that's a whole number of minutes from some frame.
fn EvenTide.worst_halfway_miss(self) -> F64 {
  (chart, halfway) = (open_water(@cell_meters, 1), unaveraged(@tide()))
  var winds = List.filled_by(501, east => Wind { east: DriftSpeed(east) })
  winds.dedup_by(wind => halfway.calm_step.ms_in_wind(chart, wind))
  cycle = @east.size * @frame_seconds
  var worst = 0.0
  for wind in winds {
    for start in 0..cycle by @frame_seconds.gcd(60) {
      worst = max(worst, @miss(halfway, 1, start, :forward, wind))
    }
  }

  worst
}

// Averaging changes a bay's answers a little, so a tide that's right without it is left alone.
test "a tide is averaged just if it would creep from some start, in some wind" (seed: Int) {
  var rng = random.new(seed)
  (size, top) = (rng.between(2, 4), 2000 >> rng.below(5))
  tide = EvenTide {
    cell_meters: CellMeters(rng.between(1000, 3000)),
    frame_seconds: 30 * rng.between(10, 100),
    east: List.filled_by(size, _ => rng.between(-top, top)),
    north: List.filled(size, 0),
  }

  // Some of the 173 meters are kept for rounding.
  worst = tide.worst_halfway_miss()
  expect if tide.tide().is_averaged { worst > 160.0 } else { worst <= 173.0 }
}

test "a tide that turns sharply is left alone if its misses cancel" {
  (frame_seconds, is_averaged) =
    each((900, true), (2700, true), (600, false), (3600, false), (5000, false), (22_500, false))
  tide = EvenTide { cell_meters: 2000, frame_seconds, east: [1000, -1000], north: [0, 0] }
  expect tide.tide().is_averaged == is_averaged
}

test "one cell that could creep has the whole tide averaged" {
  (east, north) = each((1000, 0), (0, 1000))
  frames = [1, -1].map(sign => {
    frame_of(3, (x, y) => if (x, y) == (2, 0) { (sign * east, sign * north) } else { (5, 5) })
  })

  expect Tide.new(open_water(2000, 3), survey_of(frames, frame_seconds: 900)).is_averaged
}

// A generated test once found that this bay was averaged or not by the order of its frames. They're
// 250 seconds apart, so whole minutes from one frame aren't whole minutes from the next, and only
// some of those starts creep.
test "whether a tide is averaged doesn't depend on which frame comes first" {
  survey = random_survey(256)
  expect survey.tide.frame_seconds == 250  // It's still that bay.

  (chart, frames) = (Chart.new(survey.cell_meters, survey.coast), survey.tide.frames)
  first = each(0..frames.size)
  turned = TideSurvey { ..survey.tide, frames: frames[first..] + frames[..first] }
  expect Tide.new(chart, turned).is_averaged
}

test "the example's tide can't creep" {
  survey = json.decode<Survey>(example_file)
  expect not Tide.new(Chart.new(survey.cell_meters, survey.coast), survey.tide).is_averaged
}

// Whole studies in tides that go to and fro along 400 by 3 cells of water, with no mixing.

// Returns how many meters east each of 20 particles has gone on a day.
fn gone_east(
  cell_meters: CellMeters,
  frame_seconds: FrameSeconds,
  speeds: [Int],
  day: Day,
  wind: Wind = calm,
) -> List<Int> {
  bay = EvenBay {
    cell_meters,
    coast: open_coast(400, 3),
    currents: speeds.map(east => (east, 0)),
    frame_seconds,
    ages: (671, 672),
    beds: [site_at("bed", (200 * cell_meters, cell_meters))],
    rafts: [site_at("raft", (0, 0))],
  }

  days = release_in(bay.survey(), wind, 20).days
  List.filled_by(20, at => days[day][at].0 - days[0][at].0)
}

test "a quick tide that only goes to and fro carries larvae nowhere" {
  expect gone_east(2000, each(900, 2700), [1000, -1000], 28).all(meters => meters.abs() <= 4838)
}

test "a quick tide takes nothing from a wind's drift" {
  gone = gone_east(1300, 600, [1000, -1000], 2, Wind { east: 500 })
  expect gone.all(meters => (meters - 86_400).abs() <= 346)
}

test "a smooth tide carries larvae as far as its frames say" {
  sine = sine_speeds(50, 1000)
  expect gone_east(2000, 900, sine, 28).all(meters => (meters - 6704).abs() <= 50)
  expect gone_east(2000, 11_178, [0, 1000, 0, -1000], 28).all(meters => (meters - 1010).abs() <= 50)
}

test "a trace through a quick tide goes back by just the wind's drift" with scenarios {
  bay = EvenBay {
    cell_meters: 2000,
    coast: open_coast(400, 3),
    currents: [(1000, 0), (-1000, 0)],
    frame_seconds: 900,
    ages: (671, 672),
    beds: [site_at("Home", (1, 1))],
    rafts: [site_at("Far", (401_000, 3000))],
  }

  with_server(json.encode(bay.survey()), () => {
    fields = `"seed":1,"raft":"Far","particles":20,"start_minute":7,"days":2,"credit":3`
    days = daily_particles(send("a", [in_wind(`{"east":-50}`, fields, "trace")]))
    expect days[2].size == 20
    for at, (east, north, state) in days[2] {
      expect state is :drifting and (east - days[0][at].0 - 8640).abs() <= 5
      expect north == days[0][at].1
    }
  })
}
