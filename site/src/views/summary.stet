// The centered step's name and main figures.
import ../rules/forecast { Need }
import ../rules/plan { Team }
import ../rules/rota { goal_of }
import ../rules/seating
import ../rules/traffic { Traffic }
import ../rules/workload { Workload, is_short }
import ../wording
import ../workspace
import ./origin_lists { Headline }
import ./period_table { PeriodTable }

pub view Summary(at: Size) {
  live step = workspace.plan.steps[at]
  live outcome = workspace.forecast.outcomes[at]

  <section class="summary">
    <header>
      <h2><bdi>{@step.name}</bdi></h2>
      <span class="badge">{@step.kind().label}</span>
      if @step.role is :team(team) {
        match workspace.forecast.estimate_at(at) {
          :staffed(_, people) => if is_short(people, team.staff) {
            <span class="badge danger">"{wording.tenths(people - team.staff)} people short"</span>
          }
          :too_large(_) => <span class="badge danger">"Too large to staff"</span>
          :in_trap => {}
        }
      }
    </header>
    if workspace.origins is some(found) { <Headline team={at} found={found}/> }
    if @outcome.traffic is some(traffic) {
      <dl>
        <TrafficFigures traffic={traffic}/>
        if @step.role is :team(team)
            and @outcome.workload is some(work)
            and @outcome.need is some(need) {
          <WorkFigures work={work} need={need} team={team}/>
        }
      </dl>
      if @step.role is :team(team) and @outcome.need is some(:for_target(rota)) {
        target = workspace.plan.target
        if rota.unfilled_peak(team.staff) is some(peak) {
          <p class="peak alert warning">
            <bdi>{@step.name}</bdi>" has enough people for the week, but "
            <bdi>{target.periods[peak].name}</bdi>
            " has {rota.periods[peak].seats().with_noun("seat")}, which is more than its {wording.people(team.staff)}."
          </p>
        }
        <PeriodTable rota={rota} periods={target.periods} goal={goal_of(team, target)}/>
      }
    } else {
      <p class="danger">
        "This step is in a trap, so it has no count of calls and no staffing estimate."
      </p>
    }
  </section>
}

view TrafficFigures(traffic: Traffic) {
  live everyone = F64(workspace.plan.new_callers())

  <Figure label="Callers a week" figure={wording.count(traffic.callers)}>
    if @everyone > 0.0 {
      "{wording.percent(traffic.callers / @everyone)} of all {wording.count(@everyone)}"
    } else {
      "Nobody dials in"
    }
  </Figure>
  <Figure label="Repeat visits" figure={wording.count(traffic.repeats)}>
    "{wording.calls(traffic.calls())} in all"
  </Figure>
}

view WorkFigures(work: Workload, need: Need, team: Team) {
  live target = workspace.plan.target

  <Figure label="Hours of work" figure={wording.tenths(work.hours)}>
    "{wording.count(work.answered)} answered × {wording.entered(team.minutes)} min"
  </Figure>
  <Figure label="People needed" figure={need.people().map(wording.tenths) else "–"}>
    match need {
      :average(_) => "At {wording.entered(workspace.plan.hours_per_person)} h a week each"
      :for_target(_) => "For {wording.goal(goal_of(team, @target))}"
      :too_large => "A period's load is above {wording.entered(seating.max_load)}"
    }
  </Figure>
}

view Figure(label: Str, figure: Str, children: view()) {
  <div><dt>{label}</dt><dd class="figure">{figure}</dd><dd class="note">children()</dd></div>
}
