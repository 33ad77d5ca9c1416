// Shortens a sheet by making the change that saves the most, until none saves anything. That's
// quick and repeatable, but it doesn't always find the shortest sheet there is.
import ./cascade { Target }
import ./draft { Draft }
import ./groups
import ./runs
import ./sheet { Rule }

pub fn regroup(rules: [Rule], targets: [Target]) -> List<Rule> {
  var draft = Draft.new(rules, targets)

  // Every change saves at least a byte, so this ends.
  loop {
    has_joined = join_runs(edit draft)
    if not combine_groups(edit draft) and not has_joined { break }
  }

  draft.sheet_rules()
}

// Returns whether it changed anything.
fn join_runs(edit draft: Draft) -> Bool {
  var has_changed = false
  for start in reverse 0..draft.rules.size {
    if runs.plan(draft, start) is some(change) and draft.saving(change) > 0 {
      draft.apply(change)
      has_changed = true
    }
  }

  has_changed
}

// Returns whether it changed anything. New rules can form new groups, which wait for the next
// call.
fn combine_groups(edit draft: Draft) -> Bool {
  found = groups.find(draft)
  var queue = Heap<(Int, Size)>(), has_changed = false
  for at, group in found {
    if group.plan(draft) is some(change) { enqueue(edit queue, draft.saving(change), at) }
  }

  // Earlier changes may have spoiled a plan, so make it again, and see if it's still the best.
  while queue.pop(goes_first) is some((_, at)) {
    change = found[at].plan(draft) else continue
    saving = draft.saving(change)
    if saving > 0 and saving >= (queue.peek()?.0 else 0) {
      draft.apply(change)
      has_changed = true
    }

    // A group that was just combined goes back too, since its other rules may meet somewhere else.
    enqueue(edit queue, saving, at)
  }

  has_changed
}

fn enqueue(edit queue: Heap<(Int, Size)>, saving: Int, group: Size) {
  if saving > 0 { queue.push((saving, group), goes_first) }
}

fn goes_first(a: (Int, Size), b: (Int, Size)) -> Bool { (-a.0, a.1) < (-b.0, b.1) }
