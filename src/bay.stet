// All that the association supplies. It's checked once, when the server starts, and never changes.
import json { Json }
import ./chart { CellMeters, Chart }
import ./flow { Direction }
import ./sites { SiteSurvey, Sites }
import ./tide { Tide }
import ./tide_survey { TideSurvey }

pub const max_days = 366

pub type AgeHours = Int where 0 <= it <= max_days * 24

// A larva can settle at either of these ages, and at any between.
pub data SettlingAges is Json { from: AgeHours, until: AgeHours }
  where from <= until and until > 0, "until must be above 0, and can't be before from"

// The bay as its file has it.
pub data Survey is Json {
  cell_meters: CellMeters,
  coast: List<Text>,
  tide: TideSurvey,
  settling_age_hours: SettlingAges,
  beds: List<SiteSurvey>,
  rafts: List<SiteSurvey>,
}

pub type Bay {
  pub readonly chart: Chart,
  pub readonly tide: Tide,
  pub readonly settling_ages: SettlingAges,
  pub readonly beds: Sites,
  pub readonly rafts: Sites,
}
  claim @beds.fit(@chart) and @rafts.fit(@chart)

pub fn Bay.new(survey: Survey) -> Bay {
  // The land, the sites and the ages that the other claims speak of are the file's.
  claim if succeeds {
    result.chart.cell_meters == survey.cell_meters
      and result.chart.is_drawn_by(survey.coast)
      and result.settling_ages == survey.settling_age_hours
      and result.beds.are_from(result.chart, survey.beds)
      and result.rafts.are_from(result.chart, survey.rafts)
  }

  chart = Chart.new(survey.cell_meters, survey.coast)
  tide = Tide.new(chart, survey.tide)
  beds = Sites.new(chart, survey.beds)
  rafts = Sites.new(chart, survey.rafts)
  Bay { chart, tide, settling_ages: survey.settling_age_hours, beds, rafts }
}

// Where particles are released.
pub fn Bay.sources(self, direction: Direction) -> read Sites {
  match direction {
    :forward => @beds
    :backward => @rafts
  }
}

// Where particles can settle.
pub fn Bay.destinations(self, direction: Direction) -> read Sites {
  match direction {
    :forward => @rafts
    :backward => @beds
  }
}
