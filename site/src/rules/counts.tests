import random { Rng }
import ./exact_model { Model }
import ./examples
import ./random_plans { draw_plan, pick }
import ./sketch { ending, exits, line, menu, plan_of }
import ./split { Share, Split }

expect ["", " ", "0", " 42 ", "1,300", "100,000,000"].map(parse_count)
  == [0, 0, 0, 42, 1300, 100_000_000]

test "only a whole number in range is a count" {
  typed = each("-1", "2.5", "ten", "2,5", "1,30", ",", "1 300", "1e3", "100000001", "9".repeat(30))
  expect parse_count(typed) is none
}

fn shares_at(study: Study, at: Size) -> List<Int> {
  study.plan.links_from(at).map(link => link.share)
}

const sales = 7

test "the tenths that are left go to the routes that lost the most, or to the first" {
  (counts, shares) = each(
    ([1, 1, 1], [334, 333, 333]),
    ([1, 2, 0], [333, 667, 0]),
    ([0, 1, 1999], [0, 1, 999]),
    ([9998, 1, 1], [1000, 0, 0]),
    ([0, 0, 100_000_000], [0, 0, 1000]),
  )
  expect shares_at(with_counts(Study(examples.swamped_billing()), sales, counts), sales) == shares
}

test "a total of 0 or above 100,000,000 is refused" {
  study = Study(examples.swamped_billing())
  expect with_counts(study, sales, [0, 0, 0]) fails Refusal.no_calls
  expect with_counts(study, sales, [60_000_000, 40_000_000, 1]) fails Refusal.too_many
}

test "rounding never makes a trap, though counts with no way out do" {
  study =
    Study(plan_of([line(100, 1), menu([(50, 1), (25, 2), (25, 3)]), menu([(100, 1)]), ending()]))
  expect with_counts(study, 1, [5000, 0, 1]) fails Refusal.closes_way_out
  expect shares_at(with_counts(study, 1, [1500, 0, 1]), 1) == [999, 0, 1]
  expect traps.find(with_counts(study, 1, [5000, 0, 0]).plan) == [[1]]

  // The route that's rounded away only led back into the loop.
  expect traps.find(with_counts(study, 1, [5000, 1, 0]).plan) == [[1]]
}

// Their total is from 1 to 6,000,000.
fn draw_counts(edit rng: Rng, size: Size) -> List<Int> {
  var counts = List<Int>()
  for _ in 0..size {
    counts.push(rng.below(pick(edit rng, [1, 3, 3, 2000, 1_000_000])))
  }

  counts[rng.below(size)] += 1
  counts
}

// Rounds each part down, and then gives out the rest a tenth at a time.
fn model_shares(counts: [Int]) -> List<Int> {
  total = counts.sum()
  var shares = counts.map(count => count * 1000 / total)
  while shares.sum() < 1000 {
    owed = List.filled_by(counts.size, i => counts[i] * 1000 - shares[i] * total)
    shares[owed.find_where(it => it == owed.max()) else panic("one is the largest")] += 1
  }

  shares
}

fn attempt(study: Study, at: Size, counts: [Int]) -> Study? {
  with_counts(study, at, counts) catch _ { return none }
}

test "a menu's or a team's shares match a plain model, however the counts are multiplied" (
  seed: u64,
) {
  var rng = random.new(seed)
  study = Study(draw_plan(edit rng))
  for at in study.plan.positions_of(:menu) + study.plan.positions_of(:team) {
    counts = draw_counts(edit rng, study.plan.links_from(at).size)
    shares = model_shares(counts)
    counted = attempt(study, at, counts)
    if counted is some(found) {
      expect shares_at(found, at) == shares and found.changed_steps().all(step => step == at)
    } else {
      expect any i, count in counts { count > 0 and shares[i] == 0 }
    }

    for factor in [2, 7, max_total / counts.sum()] {
      expect attempt(study, at, counts.map(count => count * factor)) == counted
    }
  }
}

const main_number = 0

test "the calls that come back to a line are part of its total, and aren't new callers" {
  study = Study(examples.swamped_billing())
  counted = with_counts(study, main_number, [13_000]).plan
  expect counted.steps[main_number].role == :line(12_672)
  expect Model(counted).calls()[main_number].round() == 13_000.0

  // These are the calls that it has already.
  expect with_counts(study, main_number, [12_311]) == study
}

test "a line's total can't be less than the calls that other lines bring it" {
  study = Study(plan_of([line(100, 1), line(50, 2), ending()]))
  expect with_counts(study, 1, [99]) fails Refusal.too_few(_)
  expect with_counts(study, 1, [100]).plan.steps[1].role == :line(0)
  expect with_counts(study, 1, [100_000_000]).plan.steps[1].role == :line(99_999_900)
}

// Its first route leads straight back to it.
fn with_redials(percent: Int) -> Study {
  redials = exits([(percent, 0), (100 - percent, 1)])
  Study(plan_of([Step { ..line(100, 1), exits: redials }, ending()]))
}

test "a line's callers are worked out with its new shares, even if the old ones trapped it" {
  counted = with_counts(with_redials(each(0, 50, 100)), 0, [200, 800])
  expect counted.plan.steps[0].role == :line(800) and shares_at(counted, 0) == [200, 800]
}

test "a line can't be given a total that a trap or whole callers rule out" {
  expect with_counts(with_redials(0), 0, [10, 0]) fails Refusal.line_in_trap
  expect with_counts(with_redials(0), 0, [5000, 1]) fails Refusal.closes_way_out

  // One call in a thousand leaves, so each caller makes a thousand.
  expect with_counts(with_redials(0), 0, [1399, 1]) fails Refusal.out_of_reach(_)
  expect with_counts(with_redials(0), 0, [1004, 1]).plan.steps[0].role == :line(1)
}

test "no number of callers brings a line's calls nearer to its total, in the exact model" (
  seed: u64,
) {
  var rng = random.new(seed)
  study = Study(draw_plan(edit rng))
  for at in study.plan.positions_of(:line) {
    counts = draw_counts(edit rng, study.plan.links_from(at).size)
    (total, shares) = (F64(counts.sum()), model_shares(counts))
    routes = study.plan.links_from(at).map(link => link.route)
    modeled = Split.of(List.filled_by(routes.size, i => (Share(shares[i]), routes[i])))
      else panic("the model's shares total 100%")
    model = Model(study.after(:set_exits(at, modeled)).after(:set_role(at, :line(0))).plan)
    if model.trapped.has(at) {
      expect attempt(study, at, counts) is none
      continue
    }

    least = model.calls()[at]
    per_caller =
      model.visits(List.filled_by(model.dialed.size, i => if i == at { 1 } else { 0 }))[at]
    best = (least + per_caller * ((total - least) / per_caller).round() - total).abs()
    if attempt(study, at, counts) is some(counted) {
      expect shares_at(counted, at) == shares
      expect (Model(counted.plan).calls()[at] - total).abs() <= best + 1e-9 * total
    } else {
      expect least - total >= 0.5 - 1e-9 or best >= max(1.0, total / 100.0) - 1e-9
    }
  }
}
