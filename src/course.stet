// What a study's particles drift through, and where they can settle.
import ./bay { Bay }
import ./chart { Cell }
import ./flow { Direction, Flow }
import ./layout { Layout }
import ./sites { SiteId }
import ./step { StepMs }
import ./wind { Wind, calm }

// Which way time runs for a study's particles, from how long after the tide's first frame, and in
// what wind. Its targets are the sites where they can settle: its layout's rafts, or else the bay's
// own sites.
pub data Course {
  direction: Direction,
  start_seconds: Int,
  wind: Wind = calm,
  layout: Layout? = none,
} where layout is none or direction is :forward

pub fn Course.flow(self, bay: Bay) -> Flow { Flow.new(bay.chart, bay.tide, @wind) }

pub fn Course.step_ms(self, bay: Bay) -> StepMs { bay.tide.calm_step.ms_in_wind(bay.chart, @wind) }

pub spec fn Course.is_in_target(self, bay: Bay, id: Int, cell: Cell) -> Bool {
  if @layout is some(layout) { return layout.covering(bay, cell) == id }
  sites = bay.targets(@direction).all
  0 <= id < sites.size and sites[id].cells.has(cell)
}

pub fn Course.target_count(self, bay: Bay) -> Int {
  if @layout is some(layout) { return layout.rafts.size }
  bay.targets(@direction).all.size
}

pub fn Course.target_name(self, bay: Bay, id: Int) -> Str {
  require 0 <= id < @target_count(bay)

  if @layout is some(layout) { return layout.rafts[id].name }
  bay.targets(@direction).all[id].name
}

pub fn Course.find_target(self, bay: Bay, name: Str) -> SiteId? {
  claim if result is some(id) { id < @target_count(bay) and @target_name(bay, id) == name }
  claim every id in 0..@target_count(bay) {
    if @target_name(bay, id) == name { result == id }
  }

  if @layout is some(layout) { return layout.find(name) }
  bay.targets(@direction).find(name)
}

pub fn Course.target_at(self, bay: Bay, cell: Cell) -> SiteId? {
  claim every id: Int { (result == id) == @is_in_target(bay, id, cell) }

  if @layout is some(layout) { return layout.covering(bay, cell) }
  bay.targets(@direction).covering(bay.chart, cell)
}

// Whether a target takes a particle that has reached it. The bay's own sites take every one.
pub fn Course.catches(self, id: SiteId, luck: u64) -> Bool {
  claim if @layout is some(layout) {
    percent = layout.rafts[id].catch_percent
    if percent == 0 or percent == 100 { result == (percent == 100) }
  } else {
    result
  }

  if @layout is some(layout) { layout.rafts[id].catches(luck) } else { true }
}

// This target would take a larva of the right age, with this luck, in this cell.
pub spec fn Course.takes(self, bay: Bay, id: SiteId, cell: Cell, luck: u64) -> Bool {
  @is_in_target(bay, id, cell) and @catches(id, luck)
}
