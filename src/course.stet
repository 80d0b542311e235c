// What a study's particles drift through, and where they can settle.
import ./bay { Bay }
import ./chart { Cell }
import ./flow { Direction, Flow }
import ./layout { Layout }
import ./sites { SiteId }
import ./step { StepMs }
import ./targets { Targets }
import ./wind { Wind, calm }

// Which way time runs for a study's particles, from how long after the tide's first frame, and in
// what wind. Its targets are the sites where they can settle: its layout's rafts, or else the bay's
// own sites.
pub data Course {
  direction: Direction,
  start_seconds: Int,
  wind: Wind = calm,
  layout: Layout? = none,
} where layout is none or direction is :forward

pub fn Course.flow(self, bay: Bay) -> Flow { Flow.new(bay.chart, bay.tide, @wind) }

pub fn Course.step_ms(self, bay: Bay) -> StepMs { bay.tide.calm_step.ms_in_wind(bay.chart, @wind) }

pub fn Course.targets(self, bay: Bay) -> read Targets {
  if @layout is some(layout) { layout.rafts } else { bay.destinations(@direction).as_targets }
}

// Returns the target that covers a cell. The bay's sites are found in a grid of the whole chart,
// which would be too large for each layout to have.
pub fn Course.target_at(self, bay: Bay, cell: Cell) -> SiteId? {
  claim every id: Int { (result == id) == @is_in_target(bay, id, cell) }

  if @layout is some(layout) { return layout.covering(bay, cell) }
  bay.destinations(@direction).covering(bay.chart, cell)
}

pub spec fn Course.is_in_target(self, bay: Bay, id: Int, cell: Cell) -> Bool {
  if @layout is some(layout) { return layout.covering(bay, cell) == id }
  sites = bay.destinations(@direction).all
  0 <= id < sites.size and sites[id].cells.has(cell)
}

// Whether a target keeps a particle that has reached it.
pub fn Course.catches(self, bay: Bay, id: SiteId, luck: u64) -> Bool {
  // The bay's own sites keep every one.
  claim if @layout is some(layout) {
    percent = layout.rafts.all[id].catch_percent
    if percent == 0 or percent == 100 { result == (percent == 100) }
  } else {
    result
  }

  @targets(bay).all[id].catches(luck)
}

// Whether the ranking says how many larvae reached each target.
pub fn Course.reports_reached(self) -> Bool { @layout is not none }
