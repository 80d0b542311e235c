// All that the association supplies. It's checked once, when the server starts, and never changes.
import json { Json }
import ./chart { CellMeters, Chart }

// The bay as its file has it.
pub data Survey is Json { cell_meters: CellMeters, coast: List<Text> }

pub type Bay { pub readonly chart: Chart }

pub fn Bay.new(survey: Survey) -> Bay { Bay { chart: Chart.new(survey.cell_meters, survey.coast) } }
