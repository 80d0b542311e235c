// A study that's paced by its reader. Each credit pays for one day, starting with day 0, and the
// table is free. A study without credit does no work, so it never has unsent output to hold.
import ./connections { Table }
import ./study { DayEnd, Positions, Study }

pub type Credit = Int where 0 <= it <= 1_000_000

pub type Update = positions(Positions) | day(DayEnd) | table(Table)

// `credit` is all that the reader has given, including what has been used.
pub type Stream { pub readonly study: Study, pub readonly credit: Size }
  claim @study.day <= @credit

pub fn Stream.new(take study: Study, credit: Credit) -> Stream {
  proved require study.day == 0
  claim identical(result.study, study) and result.credit == credit

  Stream { study, credit }
}

pub fn Stream.grant(edit self, credit: Credit) {
  claim identical(@study, old @study) and @credit == old @credit + credit

  @credit += credit
}

pub fn Stream.is_ready(self) -> Bool { @study.is_over or @study.day < @credit }

// Does the study's next piece of work. After the table, the stream has nothing more to say.
pub fn Stream.advance(edit self) -> Update uses nothing {
  require @is_ready()
  claim @credit == old @credit and @study.particles.size == old @study.particles.size
  claim result.is_paid_for(@credit)

  if @study.is_over {
    :table(@study.table())
  } else if @study.is_day_done() {
    :day(@study.end_day())
  } else {
    :positions(@study.move_batch())
  }
}

pub spec fn Update.is_paid_for(self, credit: Int) -> Bool {
  match self {
    :positions(positions) => positions.day < credit
    :day(end) => end.day < credit
    :table(_) => true
  }
}
