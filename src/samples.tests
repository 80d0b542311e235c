// Bays and plans for the tests of several modules.
import json
import ./bay { Bay, SettlingAges, Survey, max_days }
import ./chart { CellMeters }
import ./course { Course }
import ./flow { Direction }
import ./sites { Name, SiteId, SiteSurvey }
import ./study { Day, ParticleCount, Plan }
import ./tide_survey { FrameSeconds, FrameSurvey, Mixing, Speed, TideSurvey }
import ./wind { Wind, calm }

// A channel 12 km long, whose water runs east. From the west it has the bed West, the raft Near,
// the bed Middle and the raft Far, in the cells 0, 2, 6 and 8.
pub const strait_file: Str = embed "strait.json"

pub const example_file: Str = embed "../example/bay.json"

pub fn strait() -> Bay { Bay.new(json.decode<Survey>(strait_file)) }

// A bay that has the same current in every cell. `currents` has that current's speeds east and
// north in each frame, and `ages` has the youngest and the oldest settling age, in hours.
pub data EvenBay {
  cell_meters: CellMeters,
  coast: List<Text>,
  currents: List<(Int, Int)> = [(0, 0)],
  frame_seconds: FrameSeconds = 3600,
  mixing: Mixing = 0.0,
  ages: (Int, Int),
  beds: List<SiteSurvey>,
  rafts: List<SiteSurvey>,
}

pub fn EvenBay.survey(self) -> Survey {
  Survey {
    cell_meters: @cell_meters,
    coast: @coast,
    tide: even_tide(@coast, @currents, @frame_seconds, @mixing),
    settling_age_hours: SettlingAges { from: @ages.0, until: @ages.1 },
    beds: @beds,
    rafts: @rafts,
  }
}

pub fn even_tide(
  coast: [Text],
  currents: [(Int, Int)],
  frame_seconds: FrameSeconds = 3600,
  mixing: Mixing = 0.0,
) -> TideSurvey {
  frames = currents.map(((east, north)) => FrameSurvey {
    east: List.filled(coast.size, List.filled(coast[0].size, Speed(east))),
    north: List.filled(coast.size, List.filled(coast[0].size, Speed(north))),
  })

  TideSurvey { frame_seconds, frames, mixing_m2_per_s: mixing }
}

pub fn still_tide(coast: [Text], mixing: Mixing) -> TideSurvey {
  even_tide(coast, [(0, 0)], mixing: mixing)
}

// Columns and rows count from 0 at the south-west.
pub fn draw_coast(columns: Int, rows: Int, is_land: fn(Int, Int) -> Bool) -> List<Text> {
  List.filled_by(rows, line => {
    marks = List.filled_by(columns, x => if is_land(x, rows - 1 - line) { "#" } else { "." })
    marks.join("")
  })
}

pub fn open_coast(columns: Int, rows: Int) -> List<Text> { List.filled(rows, ".".repeat(columns)) }

pub fn site_at(name: Name, point: (Int, Int)) -> SiteSurvey { SiteSurvey { name, at: [point] } }

// One cell of still water with land all round, which has the bed Bed and the raft Raft. Larvae can
// settle from 24 to 48 hours old.
pub fn pond_file() -> Text {
  pond = EvenBay {
    cell_meters: 1000,
    coast: ["###", "#.#", "###"],
    ages: (24, 48),
    beds: [site_at("Bed", (1500, 1500))],
    rafts: [site_at("Raft", (1500, 1500))],
  }

  json.encode(pond.survey())
}

// 40 km of water each way, with no mixing and one current to the east. The bed Home is in the
// middle, and the raft Far is 10 km east of it. Larvae can settle from 48 to 120 hours old.
pub fn open_sea_file(current: Speed = 0) -> Text {
  sea = EvenBay {
    cell_meters: 1000,
    coast: open_coast(40, 40),
    currents: [(current, 0)],
    ages: (48, 120),
    beds: [site_at("Home", (20_500, 20_500))],
    rafts: [site_at("Far", (30_500, 20_500))],
  }

  json.encode(sea.survey())
}

// The strait with no mixing, and a tide that turns every two days.
pub fn turning_strait_file() -> Text {
  var survey = json.decode<Survey>(strait_file)
  survey.tide.mixing_m2_per_s = 0.0
  survey.tide.frame_seconds = 2 * 86_400
  survey.tide.frames.push(survey.tide.frames[0])
  survey.tide.frames[1].east[1] = List.filled(12, -40)
  json.encode(survey)
}

// The strait with no mixing, and with water on both sides, so that every particle goes east by
// one cell in 10 hours.
pub fn conveyor(from: Int, until: Int, middle_column: Int = 6) -> Bay {
  var survey = json.decode<Survey>(strait_file)
  survey.cell_meters = 900
  survey.coast = List.filled(3, ".".repeat(12))
  survey.tide.mixing_m2_per_s = 0.0
  survey.tide.frames[0].east = List.filled(3, List.filled(12, 25))
  survey.settling_age_hours = SettlingAges { from, until }
  survey.beds[1].at = [(middle_column * 900, 1500)]
  survey.rafts[1].at = [(8 * 900, 1500)]
  Bay.new(survey)
}

// Still water of 40 by 20 cells of 500 meters, with land in the columns and rows that are chosen.
// It has the bed Home and the raft Far, and larvae can settle from 12 to 96 hours old.
pub fn still_shore(
  bed: (Int, Int),
  raft: (Int, Int),
  mixing: Mixing,
  is_land: fn(Int, Int) -> Bool,
) -> Survey {
  shore = EvenBay {
    cell_meters: 500,
    coast: draw_coast(40, 20, is_land),
    mixing,
    ages: (12, 96),
    beds: [site_at("Home", bed)],
    rafts: [site_at("Far", raft)],
  }

  shore.survey()
}

// A study that starts at the tide's first frame, with the bay's own sites.
pub fn plan_for(
  take sources: List<SiteId>,
  particles_each: ParticleCount,
  seed: Int = 1,
  last_day: Day = max_days,
  direction: Direction = :forward,
  wind: Wind = calm,
) -> Plan {
  course = Course { direction, start_seconds: 0, wind }
  Plan { course, seed, sources, particles_each, last_day }
}
