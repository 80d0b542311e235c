// A study that's paced by its reader. Each credit pays for one day, starting with day 0, and the
// table is free. A study without credit does no work, so it never has unsent output to hold.
import ./study { Study, Update }

pub type Credit = Int where 0 <= it <= 1_000_000

// `credit` is all that the reader has given, including what has been used.
pub type Stream { pub readonly study: Study, pub readonly credit: Size }
  claim @study.day <= @credit

pub fn Stream.new(take study: Study, credit: Credit) -> Stream {
  proved require study.day == 0
  claim identical(result.study, study) and result.credit == credit

  Stream { study, credit }
}

pub fn Stream.grant(edit self, credit: Credit) {
  claim identical(@study, old @study) and @credit == old @credit + credit

  @credit += credit
}

pub fn Stream.is_ready(self) -> Bool { @study.is_over or @study.day < @credit }

// Does the study's next piece of work. After the table, the stream has nothing more to say.
pub fn Stream.advance(edit self) -> Update uses nothing {
  require @is_ready()
  claim @credit == old @credit and @study.particles.size == old @study.particles.size
  claim is_paid_for(result, @credit)

  // The study alone decides what comes next, and it knows nothing of credit.
  claim (old @study).next() is some((study, update))
    and identical(@study, study)
    and result == update

  @study.advance()
}

pub spec fn is_paid_for(update: Update, credit: Int) -> Bool {
  match update {
    :positions(positions) => positions.day < credit
    :day(end) => end.day < credit
    :table(_) => true
  }
}
