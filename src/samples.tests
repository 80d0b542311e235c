// Bays for the tests of several modules.
import json
import ./bay { Bay, SettlingAges, Survey }
import ./sites { SiteSurvey }
import ./tide { FrameSurvey, Mixing, Speed, TideSurvey }

// A channel 12 km long, whose water runs east. From the west it has the bed West, the raft Near,
// the bed Middle and the raft Far, in the cells 0, 2, 6 and 8.
pub const strait_file: Str = embed "strait.json"

pub const example_file: Str = embed "../example/bay.json"

pub fn strait() -> Bay { Bay.new(json.decode<Survey>(strait_file)) }

// One cell of still water with land all round, which has the bed Bed and the raft Raft. Larvae can
// settle from 24 to 48 hours old.
pub fn pond_file() -> Text {
  var survey = json.decode<Survey>(strait_file)
  survey.coast = ["###", "#.#", "###"]
  survey.tide.mixing_m2_per_s = 0.0
  survey.tide.frames[0].east = List.filled(3, List.filled(3, 0))
  survey.tide.frames[0].north = List.filled(3, List.filled(3, 0))
  survey.settling_age_hours = SettlingAges { from: 24, until: 48 }
  survey.beds = [SiteSurvey { name: "Bed", at: [(1500, 1500)] }]
  survey.rafts = [SiteSurvey { name: "Raft", at: [(1500, 1500)] }]
  json.encode(survey)
}

// 40 km of water each way, with no mixing and one current to the east. The bed Home is in the
// middle, and the raft Far is 10 km east of it. Larvae can settle from 48 to 120 hours old.
pub fn open_sea_file(current: Speed = 0) -> Text {
  frame = FrameSurvey {
    east: List.filled(40, List.filled(40, current)),
    north: List.filled(40, List.filled(40, 0)),
  }

  json.encode(Survey {
    cell_meters: 1000,
    coast: List.filled(40, ".".repeat(40)),
    tide: TideSurvey { frame_seconds: 3600, frames: [frame], mixing_m2_per_s: 0.0 },
    settling_age_hours: SettlingAges { from: 48, until: 120 },
    beds: [SiteSurvey { name: "Home", at: [(20_500, 20_500)] }],
    rafts: [SiteSurvey { name: "Far", at: [(30_500, 20_500)] }],
  })
}

// The strait with no mixing, and a tide that turns every two days.
pub fn turning_strait_file() -> Text {
  var survey = json.decode<Survey>(strait_file)
  survey.tide.mixing_m2_per_s = 0.0
  survey.tide.frame_seconds = 2 * 86_400
  survey.tide.frames.push(survey.tide.frames[0])
  survey.tide.frames[1].east[1] = List.filled(12, -40)
  json.encode(survey)
}

// The strait with no mixing, and with water on both sides, so that every particle goes east by
// one cell in 10 hours.
pub fn conveyor(from: Int, until: Int, middle_column: Int = 6) -> Bay {
  var survey = json.decode<Survey>(strait_file)
  survey.cell_meters = 900
  survey.coast = List.filled(3, ".".repeat(12))
  survey.tide.mixing_m2_per_s = 0.0
  survey.tide.frames[0].east = List.filled(3, List.filled(12, 25))
  survey.settling_age_hours = SettlingAges { from, until }
  survey.beds[1].at = [(middle_column * 900, 1500)]
  survey.rafts[1].at = [(8 * 900, 1500)]
  Bay.new(survey)
}

// Still water of 40 by 20 cells of 500 meters, with land in the columns and rows that are chosen.
// Larvae can settle from 12 to 96 hours old.
pub fn still_shore(
  bed: (Int, Int),
  raft: (Int, Int),
  mixing: Mixing,
  is_land: fn(Int, Int) -> Bool,
) -> Survey {
  coast = List.filled_by(20, line => {
    List.filled_by(40, column => if is_land(column, 19 - line) { "#" } else { "." }).join("")
  })

  Survey {
    cell_meters: 500,
    coast,
    tide: still_tide(coast, mixing),
    settling_age_hours: SettlingAges { from: 12, until: 96 },
    beds: [SiteSurvey { name: "bed", at: [bed] }],
    rafts: [SiteSurvey { name: "raft", at: [raft] }],
  }
}

pub fn still_tide(coast: [Text], mixing: Mixing) -> TideSurvey {
  still = List.filled(coast.size, List<Speed>.filled(coast[0].size, 0))
  frame = FrameSurvey { east: still, north: still }
  TideSurvey { frame_seconds: 3600, frames: [frame], mixing_m2_per_s: mixing }
}
