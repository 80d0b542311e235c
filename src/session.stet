// The open calls of one connection, which take turns to work.
import ./bay { Bay }
import ./stream { Credit, Stream, is_paid_for, update_of }
import ./study { Plan, Update }

// The client numbers its calls. The limit is the largest integer that any JSON reader keeps exact.
pub type CallId = Int where 0 <= it < 1 << 53

const max_calls = 64
const max_open_particles = 200_000

pub type Session {
  pub readonly bay: Frozen<Bay>,
  pub readonly calls: Map<CallId, Stream> = Map(),
  next_turn: Size = 0,
}
  // A client can't make the server hold more than this, whatever it sends.
  claim @calls.size <= max_calls
  claim @calls.values().sum(stream => stream.study.particles.size) <= max_open_particles

  // Every study is of the server's bay.
  claim every _, stream in @calls { identical(stream.study.bay, @bay) }

pub type CannotOpen = call_in_use | too_many_calls | too_many_particles

pub CannotOpen is Shown {
  fn text(self) -> Text {
    match self {
      :call_in_use => "that call is already open"
      :too_many_calls => "a connection can have at most {max_calls} calls open"
      :too_many_particles =>
        "a connection's open calls can have at most {max_open_particles} particles"
    }
  }
}

pub fn Session.new(take bay: Frozen<Bay>) -> Session { Session { bay } }

// No call but this one has been opened, closed or changed in any way.
pub spec fn Session.differs_only_in(self, before: Session, call: CallId) -> Bool {
  identical(@bay, before.bay) and every other: CallId {
    other == call or identical(@calls.get(other), before.calls.get(other))
  }
}

pub spec fn Session.has_room(self, call: CallId, particles: Int) -> Bool {
  not @calls.has(call)
    and @calls.size < max_calls
    and @calls.values().sum(stream => stream.study.particles.size) + particles <= max_open_particles
}

// If the call was open, it has this much more credit, and nothing else about it has changed.
pub spec fn Session.was_granted(self, before: Session, call: CallId, credit: Int) -> Bool {
  if before.calls.get(call) is some(was) {
    @calls.get(call) is some(now)
      and now.credit == was.credit + credit
      and identical(now.study, was.study)
      and now.sent == was.sent
  } else {
    not @calls.has(call)
  }
}

pub fn Session.open(edit self, call: CallId, take plan: Plan, credit: Credit) fails CannotOpen {
  claim @differs_only_in(old self, call)
  claim succeeds == (old self).has_room(call, plan.sources.size * plan.particles_each)
  claim if fails { identical(self, old self) }
  claim if succeeds {
    @calls[call].credit == credit
      and identical(@calls[call].study.plan, plan)
      and @calls[call].sent.is_empty()
  }

  if @calls.has(call) { fail CannotOpen.call_in_use }
  if @calls.size >= max_calls { fail CannotOpen.too_many_calls }
  open_particles = @calls.map((_, stream) => stream.study.particles.size).sum()
  if open_particles + plan.particle_count() > max_open_particles {
    fail CannotOpen.too_many_particles
  }

  @calls[call] = Stream.new(@bay, plan, credit)
}

// Credit for a call that isn't open is ignored, since it may have crossed with that call's table.
pub fn Session.grant(edit self, call: CallId, credit: Credit) {
  claim @differs_only_in(old self, call) and @was_granted(old self, call, credit)

  if edit @calls.get(call) is some(stream) { stream.grant(credit) }
}

pub fn Session.cancel(edit self, call: CallId) {
  claim @differs_only_in(old self, call) and not @calls.has(call)

  @calls.swap_remove(call)
}

pub fn Session.has_work(self) -> Bool { @calls.any((_, stream) => stream.is_ready()) }

// Lets the next call that has credit do one piece of its work. A call closes with its table.
pub fn Session.take_turn(edit self) -> (CallId, Update)? {
  claim (result is not none) == (old self).has_work()
  claim if result is some((call, update)) {
    @differs_only_in(old self, call)
      and is_paid_for(update, (old @calls)[call].credit)
      and @calls.has(call) == (update is not :table(_))
  } else {
    identical(self, old self)
  }

  // The update is that study's own next one, and the study goes on from there with its credit.
  claim if result is some((call, update)) {
    before = (old @calls)[call]
    before.study.next() is some((study, next_update))
      and update == next_update
      and if @calls.get(call) is some(after) {
        identical(after.study, study) and after.credit == before.credit
      }
  }

  // So it depends only on the bay, the plan and how many updates the call has had.
  claim if result is some((call, update)) {
    before = (old @calls)[call]
    update_of(@bay, before.study.plan, before.sent.size) == update
      and if @calls.get(call) is some(after) {
        identical(after.study.plan, before.study.plan) and after.sent == before.sent + [update]
      }
  }

  at = try (@first_ready(@next_turn) else @first_ready(0))
  @next_turn = at + 1

  call = @calls.key_at(at)
  update = @calls[call].advance()
  if update is :table(_) { @calls.swap_remove(call) }
  (call, update)
}

// Returns the position of the first call that's ready, from `start` on.
fn Session.first_ready(self, start: Size) -> Size? {
  for at in start..@calls.size {
    if @calls.value_at(at).is_ready() { return at }
  }

  none
}
