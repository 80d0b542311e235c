// A study that's paced by its reader. Each credit pays for one day, starting with day 0, and the
// table is free. A study without credit does no work, so it never has unsent output to hold.
import ./bay { Bay }
import ./study { Plan, Study, Update }

pub type Credit = Int where 0 <= it <= 1_000_000

// `credit` is all that the reader has given, including what has been used. `sent` is every update
// so far.
pub type Stream {
  pub readonly study: Study,
  pub readonly credit: Size,
  pub readonly sent: ProofOnly<List<Update>> = proof_only([]),
}
  claim @study.day <= @credit
  claim every update in @sent { is_paid_for(update, @credit) }

  // However a stream has been paced, it's the start of the one that its bay and its plan give.
  claim every number, update in @sent { update_of(@study.bay, @study.plan, number) == update }
  claim study_after(@study.bay, @study.plan, @sent.size) is some(study) and identical(study, @study)

// The update with this number, from 0, of a study that runs alone and is never paused.
pub spec fn update_of(bay: Frozen<Bay>, plan: Plan, number: Int) -> Update? {
  study = try study_after(bay, plan, number)
  (_, update) = try study.next()
  update
}

spec fn study_after(bay: Frozen<Bay>, plan: Plan, updates: Int) -> Study? {
  if updates <= 0 { return first_study(bay, plan) }
  before = try study_after(bay, plan, updates - 1)
  (after, _) = try before.next()
  after
}

// To a claim, this is none if `Study.new` wouldn't return.
fn first_study(bay: Frozen<Bay>, plan: Plan) -> Study? { Study.new(bay, plan) }

pub fn Stream.new(take bay: Frozen<Bay>, take plan: Plan, credit: Credit) -> Stream {
  claim identical(result.study.bay, bay) and identical(result.study.plan, plan)
  claim result.credit == credit and result.sent.is_empty()

  Stream { study: Study.new(bay, plan), credit }
}

pub fn Stream.grant(edit self, credit: Credit) {
  claim identical(@study, old @study) and @sent == old @sent and @credit == old @credit + credit

  @credit += credit
}

pub fn Stream.is_ready(self) -> Bool { @study.is_over or @study.day < @credit }

// Does the study's next piece of work. After the table, the stream has nothing more to say.
pub fn Stream.advance(edit self) -> Update uses nothing {
  require @is_ready()
  claim @credit == old @credit and @study.particles.size == old @study.particles.size
  claim is_paid_for(result, @credit) and @sent == old @sent + [result]

  // The study alone decides what comes next, and it knows nothing of credit.
  claim (old @study).next() is some((study, update))
    and identical(@study, study)
    and result == update

  update = @study.advance()
  @sent = proof_only(@sent + [update])
  update
}

pub spec fn is_paid_for(update: Update, credit: Int) -> Bool {
  match update {
    :positions(positions) => positions.day < credit
    :day(end) => end.day < credit
    :table(_) => true
  }
}
