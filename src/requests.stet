// What each request does, and when it's refused.
import ./bay { Bay }
import ./particle { Course }
import ./protocol { Description, Refusal, Release, Reply, Request, Started, Trace }
import ./session { CallId, Session }
import ./sites { SiteId, Sites }
import ./stream { Credit }
import ./study { Plan, max_particles }

// Returns the request's reply, if it has one.
pub fn answer(edit session: Session, request: Request) -> Reply? {
  match request {
    :describe(asked) => describe(asked.call, session.bay.value)
    :release(asked) =>
      start(edit session, asked.call, asked.credit, bay => plan_release(bay, asked))
    :trace(asked) => start(edit session, asked.call, asked.credit, bay => plan_trace(bay, asked))
    :credit(grant) => {
      session.grant(grant.call, grant.days)
      none
    }
    :cancel(asked) => {
      session.cancel(asked.call)
      :canceled(asked)
    }
  }
}

fn describe(call: CallId, bay: Bay) -> Reply {
  chart = bay.chart
  :bay(Description {
    call,
    cell_meters: chart.cell_meters,
    width_meters: chart.columns * chart.cell_meters,
    height_meters: chart.rows * chart.cell_meters,
    settling_age_hours: bay.settling_ages,
    beds: bay.beds.names(),
    rafts: bay.rafts.names(),
  })
}

type BadPlan =
  | no_beds
  | unknown_bed(Text)
  | repeated_bed(Text)
  | unknown_raft(Text)
  | too_many_particles

BadPlan is Shown {
  fn text(self) -> Text {
    match self {
      :no_beds => "beds can't be empty"
      :unknown_bed(name) => "there's no bed named {name}"
      :repeated_bed(name) => "{name} is listed twice"
      :unknown_raft(name) => "there's no raft named {name}"
      :too_many_particles => "a study can have at most {max_particles} particles"
    }
  }
}

fn start(
  edit session: Session,
  call: CallId,
  credit: Credit,
  make_plan: fn(Bay) -> Plan fails BadPlan,
) -> Reply {
  plan = make_plan(session.bay.value) catch e {
    return :refused(Refusal { call, reason: e.text() })
  }

  session.open(call, plan, credit) catch e { return :refused(Refusal { call, reason: e.text() }) }

  sites = session.bay.sources(plan.course.direction)
  sources = plan.sources.map(source => sites.all[source].name)
  :started(Started { call, sources, particles: plan.particle_count() })
}

fn plan_release(bay: Bay, release: Release) -> Plan fails BadPlan {
  plan = Plan {
    course: Course { direction: :forward, start_seconds: release.start_minute * 60 },
    seed: release.seed,
    sources: find_beds(bay.beds, release.beds else bay.beds.names()),
    particles_each: release.particles_per_bed,
    last_day: release.days,
  }

  if plan.particle_count() > max_particles { fail BadPlan.too_many_particles }
  plan
}

fn find_beds(beds: Sites, names: [Text]) -> List<SiteId> fails BadPlan {
  if names.is_empty() { fail BadPlan.no_beds }
  var found = Set<SiteId>()
  for name in names {
    bed = beds.find(name) else fail BadPlan.unknown_bed(name)
    if not found.add(bed) { fail BadPlan.repeated_bed(name) }
  }

  found.keys()
}

fn plan_trace(bay: Bay, asked: Trace) -> Plan fails BadPlan {
  raft = bay.rafts.find(asked.raft) else fail BadPlan.unknown_raft(asked.raft)
  Plan {
    course: Course { direction: :backward, start_seconds: asked.start_minute * 60 },
    seed: asked.seed,
    sources: [raft],
    particles_each: asked.particles,
    last_day: asked.days,
  }
}
