import random { Rng }
import ./examples
import ./random_plans { draw_plan, pick }
import ./sketch { ending, line, menu, plan_of }

expect ["", " ", "0", " 42 ", "1,300", "100,000,000"].map(parse_count)
  == [0, 0, 0, 42, 1300, 100_000_000]

test "only a whole number in range is a count" {
  typed = each("-1", "2.5", "ten", "2,5", "1,30", ",", "1 300", "1e3", "100000001", "9".repeat(30))
  expect parse_count(typed) is none
}

fn shares_at(study: Study, at: Size) -> List<Int> {
  study.plan.links_from(at).map(link => link.share)
}

const sales = 7

test "the tenths that are left go to the routes that lost the most, or to the first" {
  (counts, shares) = each(
    ([1, 1, 1], [334, 333, 333]),
    ([1, 2, 0], [333, 667, 0]),
    ([0, 1, 1999], [0, 1, 999]),
    ([9998, 1, 1], [1000, 0, 0]),
    ([0, 0, 100_000_000], [0, 0, 1000]),
  )
  expect shares_at(with_counts(Study(examples.swamped_billing()), sales, counts), sales) == shares
}

test "a total of 0 or above 100,000,000 is refused" {
  study = Study(examples.swamped_billing())
  expect with_counts(study, sales, [0, 0, 0]) fails Refusal.no_calls
  expect with_counts(study, sales, [60_000_000, 40_000_000, 1]) fails Refusal.too_many
}

test "rounding never makes a trap, though counts with no way out do" {
  study =
    Study(plan_of([line(100, 1), menu([(50, 1), (25, 2), (25, 3)]), menu([(100, 1)]), ending()]))
  expect with_counts(study, 1, [5000, 0, 1]) fails Refusal.closes_way_out
  expect shares_at(with_counts(study, 1, [1500, 0, 1]), 1) == [999, 0, 1]
  expect traps.find(with_counts(study, 1, [5000, 0, 0]).plan) == [[1]]

  // The route that's rounded away only led back into the loop.
  expect traps.find(with_counts(study, 1, [5000, 1, 0]).plan) == [[1]]
}

// Their total is from 1 to 6,000,000.
fn draw_counts(edit rng: Rng, size: Size) -> List<Int> {
  var counts = List<Int>()
  for _ in 0..size {
    counts.push(rng.below(pick(edit rng, [1, 3, 3, 2000, 1_000_000])))
  }

  counts[rng.below(size)] += 1
  counts
}

// Rounds each part down, and then gives out the rest a tenth at a time.
fn model_shares(counts: [Int]) -> List<Int> {
  total = counts.sum()
  var shares = counts.map(count => count * 1000 / total)
  while shares.sum() < 1000 {
    owed = List.filled_by(counts.size, i => counts[i] * 1000 - shares[i] * total)
    shares[owed.find_where(it => it == owed.max()) else panic("one is the largest")] += 1
  }

  shares
}

fn attempt(study: Study, at: Size, counts: [Int]) -> Study? {
  with_counts(study, at, counts) catch _ { return none }
}

test "a menu's or a team's shares match a plain model, however the counts are multiplied" (
  seed: u64,
) {
  var rng = random.new(seed)
  study = Study(draw_plan(edit rng))
  for at in study.plan.positions_of(:menu) + study.plan.positions_of(:team) {
    counts = draw_counts(edit rng, study.plan.links_from(at).size)
    shares = model_shares(counts)
    counted = attempt(study, at, counts)
    if counted is some(found) {
      expect shares_at(found, at) == shares and found.changed_steps().all(step => step == at)
    } else {
      expect any i, count in counts { count > 0 and shares[i] == 0 }
    }

    for factor in [2, 7, max_total / counts.sum()] {
      expect attempt(study, at, counts.map(count => count * factor)) == counted
    }
  }
}
