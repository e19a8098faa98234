// Sets one step's numbers from a count of the calls that took each of its routes.
import ./plan { Plan }
import ./split { are_parts_of }
import ./study { Study, differs_only_at }
import ./traps

pub const max_total = 100_000_000

pub type Count = Int where 0 <= it <= max_total

// Why some counts can't be used.
pub type Refusal = no_calls | too_many | closes_way_out

// An empty field counts as 0. Commas are taken only between thousands, so "2,5" isn't read as 25.
pub fn parse_count(typed: Str) -> Count? {
  text = typed.trim()
  if text.is_empty() { return 0 }
  count = try Count.of(try text.replace(",", "").to_int())
  if text.has(',') and text != count.with_commas() { none } else { count }
}

// `counts` is in the order of the step's routes.
pub fn with_counts(study: Study, at: Size, counts: [Int]) -> Study fails Refusal {
  require counts.all(count => 0 <= count <= max_total)
  claim if not 1 <= counts.sum() <= 100_000_000 { fails }

  claim if succeeds {
    result.plan.steps[at].exits is some(exits) and are_parts_of(exits.shares, counts)
  }

  // Counts change no other step's shares or numbers, and can be put back.
  claim if succeeds { differs_only_at(study.plan, result.plan, at) }
  claim if succeeds { result.is_draft == study.is_draft }
  claim if succeeds and not study.is_draft { identical(result.baseline, study.baseline) }
  claim if succeeds {
    identical(result.plan.steps[at].role, study.plan.steps[at].role)
  }

  total = counts.sum()
  if total == 0 { fail Refusal.no_calls }
  if total > max_total { fail Refusal.too_many }

  shared = with_shares(study, at, counts)
  if is_in_trap(shared.plan, at) {
    // Equal shares keep every counted route open, so this tells whether rounding made the trap.
    all_open = with_shares(study, at, counts.map(count => min(count, 1)))
    if not is_in_trap(all_open.plan, at) { fail Refusal.closes_way_out }
  }

  shared
}

fn with_shares(study: Study, at: Size, counts: [Int]) -> Study {
  var exits = study.plan.steps[at].exits else panic("an ending has no routes to count")
  exits.set_from_counts(counts)
  study.after(:set_exits(at, exits))
}

fn is_in_trap(plan: Plan, at: Size) -> Bool { traps.find(plan).any(trap => trap.has(at)) }
