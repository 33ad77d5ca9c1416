// Plans how to write fewer @media blocks, by moving a run of rules with one condition to another
// place. That may join it to a run like it, or join the two that it stood between.
import ./draft { Change, Draft, Gaps }

// Returns the cheapest safe move for the run that starts at `start`, or none if there's no such run
// or it can't move.
pub fn plan(draft: Draft, start: Size) -> Change? {
  media = draft.rules[start].media
  if draft.rules.get(start - 1)?.media == media { return none }
  size =
    draft.rules[start..].find_where(rule => rule.media != media) else (draft.rules.size - start)
  end = start + size
  run = draft.rules[start..end]
  if run.any(rule => rule.untouchable_text is not none) { return none }

  var first: Size = 0, last = draft.rules.size
  for rule in run {
    gaps = draft.reach(rule, Gaps { first: start, last: end })
    (first, last) = (max(first, gaps.first), min(last, gaps.last))
  }

  var elsewhere = List<Size>()
  for gap in first..=last {
    if gap < start or gap > end { elsewhere.push(gap) }
  }

  Change {
    gap: try elsewhere.min_by(gap => draft.wrapping_cost(media, gap)),
    added: run,
    replaced: List.filled_by(size, at => (start + at, none)),
  }
}
