import ./study { Change }

expect examples.all().all(plan => not is_edited(Study(plan)))
expect not is_edited(Study.draft(examples.starter()))

test "a number, a name or a setting makes a plan an edited one, whether or not it's been kept" {
  change: Change = each(:set_role(0, :line(7)), :rename(0, "Mine"), :describe_plan("Mine", 30.0))
  plan = each(examples.all())
  for study in [Study(plan).after(change), Study.draft(plan).after(change)] {
    expect is_edited(study) and is_edited(Study(study.plan))
  }
}

test "an example's own numbers are an edit when they're compared with others" {
  kept = Study(Study(examples.starter()).after(:set_role(0, :line(7))).plan)
  study = kept.after(:set_role(0, :line(1000)))
  expect study.plan == examples.starter() and is_edited(study)
}
