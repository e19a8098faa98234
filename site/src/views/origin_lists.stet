// Where the centered team's work originates, however many steps away that is.
import ../rules/origins { Origin, Origins }
import ../typed_numbers { StepButton }
import ../wording
import ../workspace

// One sentence on how much of the team's work its own callers asked for.
pub view Headline(team: Size, found: Origins) {
  chosen = found.by_first_team.filter(it => it.step == team).sum(it => it.callers)
  passed_on = found.by_first_team.filter(it => it.step != team).sum(it => it.callers)

  <p class="headline">
    if passed_on == 0.0 {
      "Every caller who gets here chose this team."
    } else if chosen == 0.0 {
      "No caller chooses this team first. "
      <strong>"All of its work"</strong>
      " begins with another."
    } else {
      "Of the {wording.count(chosen + passed_on)} callers who get here, {wording.count(chosen)} chose this team. "
      <strong>"{wording.percent(passed_on / (chosen + passed_on))} of its work"</strong>
      " begins with another."
    }
  </p>
}

pub view OriginLists(team: Size, found: Origins) {
  <section class="origins">
    <h3>"Where the work originates"</h3>
    <Bars
      class="by-team"
      title="By the team that callers chose"
      team={team}
      rows={found.by_first_team}
    />
    <Bars class="by-line" title="By the line that they dialed" team={team} rows={found.by_line}/>
  </section>
}

view Bars(title: Str, team: Size, rows: [Origin], ...div) {
  live callers = rows.sum(origin => origin.callers)

  <div ...>
    <h4 class="eyebrow">{title}</h4>
    for origin in rows {
      part = origin.callers / @callers
      <StepButton class="plain" class.own={origin.step == team} at={origin.step}>
        <span class="name clipped"><bdi>{workspace.name_of(origin.step)}</bdi></span>
        <span class="bar" style.width="{origin.callers / rows[0].callers * 100.0}%"></span>
        <b>{wording.hours(origin.hours)}</b>
        <small class="muted">{wording.percent(part)}</small>
      </StepButton>
    }
  </div>
}
