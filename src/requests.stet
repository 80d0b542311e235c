// What each request does, and when it's refused.
import ./bay { Bay }
import ./course { Course }
import ./layout { BadLayout, Layout, is_layout }
import ./protocol { Description, Refusal, Release, Reply, Request, Started, Trace }
import ./session { CallId, Session }
import ./sites { SiteId, Sites }
import ./stream { Credit }
import ./study { Plan, max_particles }
import ./wind { calm }

// Returns the request's reply, if it has one.
pub fn answer(edit session: Session, request: Request) -> Reply? {
  // A request touches only its own call, and one that's refused has no effect.
  claim session.differs_only_in(old session, call_of(request))
  claim if result is some(:refused(refusal)) {
    refusal.call == call_of(request) and identical(session, old session)
  }

  claim match request {
    :describe(asked) =>
      identical(session, old session) and result is some(:bay(bay)) and bay.call == asked.call
    :credit(grant) => session.was_granted(old session, grant.call, grant.days) and result is none
    :cancel(asked) => not session.calls.has(asked.call) and result == Reply.canceled(asked)
    :release(_) | :trace(_) => result is some(:started(_) | :refused(_))
  }

  // A study starts with just the credit and the plan that its request gave.
  claim if request is :release(asked) and result is some(:started(started)) {
    has_started(session, asked.call, asked.credit, started)
      and is_plan_of_release(session.calls[asked.call].study.plan, session.bay.value, asked)
  }

  claim if request is :trace(asked) and result is some(:started(started)) {
    has_started(session, asked.call, asked.credit, started)
      and is_plan_of_trace(session.calls[asked.call].study.plan, session.bay.value, asked)
  }

  // It's refused only if it can't be run, or its connection has no room for it.
  claim if request is :release(asked) {
    beds = beds_of(session.bay.value, asked)
    particles = beds.size * asked.particles_per_bed
    (result is some(:started(_)))
      == (are_beds(session.bay.beds, beds)
        and has_good_rafts(session.bay.value, asked)
        and particles <= max_particles
        and (old session).has_room(asked.call, particles))
  }

  claim if request is :trace(asked) {
    (result is some(:started(_)))
      == (session.bay.rafts.find(asked.raft) is not none
        and (old session).has_room(asked.call, asked.particles))
  }

  match request {
    :describe(asked) => describe(asked.call, session.bay.value)
    :release(asked) =>
      start(edit session, asked.call, asked.credit, bay => plan_release(bay, asked))
    :trace(asked) => start(edit session, asked.call, asked.credit, bay => plan_trace(bay, asked))
    :credit(grant) => {
      session.grant(grant.call, grant.days)
      none
    }
    :cancel(asked) => {
      session.cancel(asked.call)
      :canceled(asked)
    }
  }
}

spec fn call_of(request: Request) -> CallId {
  match request {
    :describe(asked) | :cancel(asked) => asked.call
    :release(asked) => asked.call
    :trace(asked) => asked.call
    :credit(grant) => grant.call
  }
}

// The call is open with this credit and nothing sent, and `started` describes it.
spec fn has_started(session: Session, call: CallId, credit: Int, started: Started) -> Bool {
  stream = session.calls.get(call) else return false
  plan = stream.study.plan
  stream.credit == credit
    and stream.sent.is_empty()
    and started.call == call
    and started.particles == stream.study.particles.size
    and are_named(plan.sources, session.bay.sources(plan.course.direction), started.sources)
}

spec fn is_plan_of_release(plan: Plan, bay: Bay, asked: Release) -> Bool {
  plan.course.direction is :forward
    and plan.course.start_seconds == asked.start_minute * 60
    and plan.course.wind == (asked.wind_drift else calm)
    and plan.seed == asked.seed
    and are_named(plan.sources, bay.beds, beds_of(bay, asked))
    and plan.particles_each == asked.particles_per_bed
    and plan.last_day == asked.days
    and if asked.rafts is some(entries) {
      plan.course.layout is some(layout) and layout.is_from(bay, entries)
    } else {
      plan.course.layout is none
    }
}

spec fn has_good_rafts(bay: Bay, asked: Release) -> Bool {
  if asked.rafts is some(entries) { is_layout(bay, entries) }
}

spec fn is_plan_of_trace(plan: Plan, bay: Bay, asked: Trace) -> Bool {
  plan.course.direction is :backward
    and plan.course.start_seconds == asked.start_minute * 60
    and plan.course.wind == (asked.wind_drift else calm)
    and plan.seed == asked.seed
    and are_named(plan.sources, bay.rafts, [asked.raft])
    and plan.particles_each == asked.particles
    and plan.last_day == asked.days
}

spec fn beds_of(bay: Bay, asked: Release) -> [Text] {
  if asked.beds is some(names) { names } else { bay.beds.all.map(bed => bed.name) }
}

spec fn are_named(ids: [SiteId], sites: Sites, names: [Text]) -> Bool {
  ids.size == names.size
    and every at, id in ids { id < sites.all.size and sites.all[id].name == names[at] }
}

// There's at least one name, each is a bed's, and none is repeated.
spec fn are_beds(beds: Sites, names: [Text]) -> Bool {
  not names.is_empty() and every at, name in names {
    beds.find(name) is not none and every earlier in 0..at { names[earlier] != name }
  }
}

fn describe(call: CallId, bay: Bay) -> Reply {
  chart = bay.chart
  :bay(Description {
    call,
    cell_meters: chart.cell_meters,
    width_meters: chart.columns * chart.cell_meters,
    height_meters: chart.rows * chart.cell_meters,
    settling_age_hours: bay.settling_ages,
    beds: bay.beds.names(),
    rafts: bay.rafts.names(),
  })
}

type BadPlan =
  | no_beds
  | unknown_bed(Text)
  | repeated_bed(Text)
  | unknown_raft(Text)
  | bad_layout(BadLayout)
  | too_many_particles

BadPlan is Shown {
  fn text(self) -> Text {
    match self {
      :no_beds => "beds can't be empty"
      :unknown_bed(name) => "there's no bed named {name}"
      :repeated_bed(name) => "{name} is listed twice"
      :unknown_raft(name) => "there's no raft named {name}"
      :bad_layout(why) => why.text()
      :too_many_particles => "a study can have at most {max_particles} particles"
    }
  }
}

fn start(
  edit session: Session,
  call: CallId,
  credit: Credit,
  make_plan: fn(Bay) -> Plan fails BadPlan,
) -> Reply {
  plan = make_plan(session.bay.value) catch e {
    return :refused(Refusal { call, reason: e.text() })
  }

  session.open(call, plan, credit) catch e { return :refused(Refusal { call, reason: e.text() }) }

  sites = session.bay.sources(plan.course.direction)
  sources = plan.sources.map(source => sites.all[source].name)
  :started(Started { call, sources, particles: plan.particle_count() })
}

fn plan_release(bay: Bay, release: Release) -> Plan fails BadPlan {
  claim if succeeds { is_plan_of_release(result, bay, release) }
  claim succeeds
    == (are_beds(bay.beds, beds_of(bay, release))
      and has_good_rafts(bay, release)
      and beds_of(bay, release).size * release.particles_per_bed <= max_particles)

  layout: Layout? = if release.rafts is some(entries) {
    Layout.new(bay, entries) catch e { fail BadPlan.bad_layout(e) }
  } else {
    none
  }

  plan = Plan {
    course: Course {
      direction: :forward,
      start_seconds: release.start_minute * 60,
      wind: release.wind_drift else calm,
      layout,
    },
    seed: release.seed,
    sources: find_beds(bay.beds, release.beds else bay.beds.names()),
    particles_each: release.particles_per_bed,
    last_day: release.days,
  }

  if plan.particle_count() > max_particles { fail BadPlan.too_many_particles }
  plan
}

fn find_beds(beds: Sites, names: [Text]) -> List<SiteId> fails BadPlan {
  claim succeeds == are_beds(beds, names)
  claim if succeeds { are_named(result, beds, names) }

  if names.is_empty() { fail BadPlan.no_beds }
  var found = Set<SiteId>()
  for done, name in names {
    invariant are_named(found.keys(), beds, names[..done])

    bed = beds.find(name) else fail BadPlan.unknown_bed(name)
    if not found.add(bed) { fail BadPlan.repeated_bed(name) }
  }

  found.keys()
}

fn plan_trace(bay: Bay, asked: Trace) -> Plan fails BadPlan {
  raft = bay.rafts.find(asked.raft) else fail BadPlan.unknown_raft(asked.raft)
  Plan {
    course: Course {
      direction: :backward,
      start_seconds: asked.start_minute * 60,
      wind: asked.wind_drift else calm,
    },
    seed: asked.seed,
    sources: [raft],
    particles_each: asked.particles,
    last_day: asked.days,
  }
}
