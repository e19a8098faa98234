// Sets one step's numbers from a count of the calls that took each of its routes.
import ./plan { Callers, Plan, Step }
import ./split { are_parts_of }
import ./study { Study, differs_only_at }
import ./traffic { Traffic }
import ./traps

pub const max_total = 100_000_000

pub type Count = Int where 0 <= it <= max_total

// Why some counts can't be used. The last three are about a line's total, and `least` and `nearest`
// are calls that the line could have.
pub type Refusal =
  | no_calls
  | too_many
  | closes_way_out
  | line_in_trap
  | too_few(least: F64)
  | out_of_reach(nearest: F64)

// An empty field counts as 0. Commas are taken only between thousands, so "2,5" isn't read as 25.
pub fn parse_count(typed: Str) -> Count? {
  text = typed.trim()
  if text.is_empty() { return 0 }
  count = try Count.of(try text.replace(",", "").to_int())
  if text.has(',') and text != count.with_commas() { none } else { count }
}

// `counts` is in the order of the step's routes.
pub fn with_counts(study: Study, at: Size, counts: [Int]) -> Study fails Refusal {
  require at < study.plan.steps.size and counts.all(count => 0 <= count <= max_total)
  claim if not 1 <= counts.sum() <= 100_000_000 { fails }

  claim if succeeds {
    result.plan.steps[at].exits is some(exits) and are_parts_of(exits.shares, counts)
  }

  claim if succeeds {
    result.plan.steps[at].exits?.routes == study.plan.steps[at].exits?.routes
  }

  // Counts change no other step's shares or numbers, and can be put back.
  claim if succeeds { differs_only_at(study.plan, result.plan, at) }
  claim if succeeds { result.is_draft == study.is_draft }
  claim if succeeds and not study.is_draft { identical(result.baseline, study.baseline) }

  // Only a line's counts set anything but shares.
  claim if succeeds and study.plan.steps[at].role is not :line(_) {
    identical(result.plan.steps[at].role, study.plan.steps[at].role)
  }

  // A line never has more new callers than calls were counted, and its calls come to the total.
  claim if succeeds and study.plan.steps[at].role is :line(_) {
    result.plan.steps[at].role is :line(callers) and callers <= counts.sum()
  }

  claim if succeeds and study.plan.steps[at].role is :line(_) {
    if traffic.at_step(result.plan, at) returns found { is_near(found.calls(), counts.sum()) }
  }

  // A menu or a team takes any counts with a total in range, unless rounding would make a trap.
  claim if study.plan.steps[at].role is not :line(_) and 1 <= counts.sum() <= 100_000_000 {
    succeeds or fails Refusal.closes_way_out
  }

  total = counts.sum()
  if total == 0 { fail Refusal.no_calls }
  if total > max_total { fail Refusal.too_many }

  is_line = study.plan.steps[at].role is :line(_)
  shared = with_shares(study, at, counts)
  if is_in_trap(shared.plan, at) {
    // Equal shares keep every counted route open, so this tells whether rounding made the trap.
    all_open = with_shares(study, at, counts.map(count => min(count, 1)))
    if not is_in_trap(all_open.plan, at) { fail Refusal.closes_way_out }
    if is_line { fail Refusal.line_in_trap }
  }

  if not is_line { return shared }
  counted = shared.after(:set_role(at, :line(callers_for(shared.plan, at, total))))

  // Callers are whole, so a line that most calls come back to can't have just any total.
  calls = traffic.at_step(counted.plan, at).calls()
  if not is_near(calls, total) { fail Refusal.out_of_reach(calls) }
  counted
}

// The new callers that bring a line's calls nearest to `total`. Its calls also include repeat
// visits and other lines' callers, and those mustn't be counted as new.
fn callers_for(plan: Plan, line: Size, total: Count) -> Callers fails Refusal {
  from_other_lines = traffic_with(plan, line, 0).calls()
  if from_other_lines.round() > F64(total) { fail Refusal.too_few(from_other_lines) }

  sample = traffic_with(plan, line, 1)
  calls_per_caller = sample.calls() / sample.callers
  callers = (F64(total) - from_other_lines) / calls_per_caller
  callers.round().to_int(low: 0, high: total) else panic("each caller makes at least one call")
}

fn traffic_with(take plan: Plan, line: Size, callers: Callers) -> Traffic {
  plan.replace_step(line, Step { ..plan.steps[line], role: :line(callers) })
  traffic.at_step(plan, line)
}

fn is_near(calls: F64, total: Int) -> Bool {
  miss = (calls - F64(total)).abs()
  miss < 1.0 or miss < F64(total) / 100.0
}

fn with_shares(study: Study, at: Size, counts: [Int]) -> Study {
  var exits = study.plan.steps[at].exits else panic("an ending has no routes to count")
  exits.set_from_counts(counts)
  study.after(:set_exits(at, exits))
}

fn is_in_trap(plan: Plan, at: Size) -> Bool { traps.find(plan).any(trap => trap.has(at)) }
