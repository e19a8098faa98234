import ./forecast { Forecast }
import ./study { Change }
import ./target { Target }

expect examples.all().all(plan => not is_edited(Study(plan)))
expect not is_edited(Study.draft(examples.starter()))

test "a number, a name or a setting makes a plan an edited one, whether or not it's been kept" {
  change: Change = each(
    :set_role(0, :line(7)),
    :rename(0, "Mine"),
    :describe_plan("Mine", 30.0),
    :set_target(Target { is_on: true }),
  )
  plan = each(examples.all())
  for study in [Study(plan).after(change), Study.draft(plan).after(change)] {
    expect is_edited(study) and is_edited(Study(study.plan))
  }
}

test "an example's own numbers are an edit when they're compared with others" {
  kept = Study(Study(examples.starter()).after(:set_role(0, :line(7))).plan)
  study = kept.after(:set_role(0, :line(1000)))
  expect study.plan == examples.starter() and is_edited(study)
}

// This is as the page wrote it before there were targets: a draft, with a what-if set aside.
fn save_without_targets() -> Text {
  plan = [
    `{"title":"New plan","hours_per_person":30,"steps":[`,
    `{"name":"Line","role":{"line":1000},"exits":{"routes":[`,
    `{"to":1,"label":"","is_overflow":false}],"shares":[1000]}},`,
    `{"name":"Help desk","role":{"team":{"minutes":9,"staff":5}},"exits":{"routes":[`,
    `{"to":2,"label":"","is_overflow":false}],"shares":[1000]}},`,
    `{"name":"Resolved","role":"ending"}]}`,
  ].join("")
  both = `"plan":` + plan + `,"baseline":` + plan
  what_if = `"plan":` + plan.replace(`"minutes":9`, `"minutes":6`) + `,"baseline":` + plan
  `{` + both + `,"is_draft":true,"set_aside":{` + what_if + `,"is_draft":false}}`
}

test "plans that were saved before there were targets have the target off, and their figures" {
  desk = json.decode<Desk>(save_without_targets())
  aside = desk.set_aside else panic("a plan was set aside")
  expect desk.study().is_draft and aside.changed_steps() == [1]
  for (plan, people) in [(desk.study().plan, 5.0), (aside.plan, 100.0 / 30.0)] {
    expect plan.target == Target {} and not plan.target.is_on
    expect Forecast.of(plan).outcomes[1].workload?.people == people
  }
}
