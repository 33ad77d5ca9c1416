// Plans how to write once what several rules have in common. Rules that share settings can give
// them up to one rule with all their selectors. In the same way, rules that share selectors can
// give them up to one rule with all their settings.
import ./draft { NumberedRule, Change, Draft, Gaps, without_repeats }
import ./terms { Term }

pub type Side = selectors | settings

// Terms that are on one side of several rules.
pub data Group { media: Size, side: Side, shared: List<Term> }

// A rule that can give up a group's terms, to a rule in one of `gaps`, and save `gain` bytes.
data Donor { at: Size, gain: Int, gaps: Gaps }

table opposite(side: Side) -> Side {
  :selectors => :settings
  :settings  => :selectors
}

fn terms_on(rule: NumberedRule, side: Side) -> [Term] {
  match side {
    :selectors => rule.selectors
    :settings => rule.settings
  }
}

// Returns each term that's used twice, and all that each pair of rules has in common.
pub fn find(draft: Draft) -> List<Group> {
  var groups = Set<Group>(), holders = Map<(Size, Term), List<Size>>()
  for at, rule in draft.rules {
    if rule.untouchable_text is not none { continue }
    for side in Side.all {
      var in_common = Map<Size, List<Term>>()
      for term in terms_on(rule, side) {
        edit earlier = holders.get_or_insert((rule.media, term), [])
        if earlier.size == 1 {
          groups.add(Group { media: rule.media, side, shared: [term] })
        }

        for other in earlier { in_common.get_or_insert(other, []).push(term) }
        earlier.push(at)
      }

      for _, shared in in_common {
        if shared.size == 1 { continue }

        // Where the order doesn't matter, sort it, so that each group is found just once.
        is_ordered = side == :settings and have_conflict(draft, shared)
        groups.add(Group {
          media: rule.media,
          side,
          shared: if is_ordered { shared } else { shared.sorted() },
        })
      }
    }
  }

  groups.keys()
}

fn have_conflict(draft: Draft, settings: [Term]) -> Bool {
  settings.any(a => settings.any(b => draft.terms.conflict(a, b)))
}

// Returns the change that combines as much as it safely can, or none if no two rules can meet.
pub fn Group.plan(self, draft: Draft) -> Change? {
  var donors = List<Donor>()
  for at, rule in draft.rules {
    if @is_in(rule) and @donor(draft, at) is some(donor) { donors.push(donor) }
  }

  gap = best_gap(draft, @media, donors)
  donors.retain(donor => donor.gaps.first <= gap <= donor.gaps.last)
  if donors.size < 2 { return none }

  // The donors' own terms stay in the order that they had in the sheet.
  others = donors.flat_map(donor => copy terms_on(draft.rules[donor.at], opposite(@side)))
  Change {
    gap,
    added: [@rule(@shared, without_repeats(others))],
    replaced: donors.map(donor => (donor.at, @remainder(draft.rules[donor.at]))),
  }
}

fn Group.is_in(self, rule: NumberedRule) -> Bool {
  rule.media == @media
    and rule.untouchable_text is none
    and @shared.all(term => terms_on(rule, @side).has(term))
}

fn Group.rule(self, near: [Term], far: [Term]) -> NumberedRule {
  match @side {
    :selectors => NumberedRule { media: @media, selectors: near, settings: far }
    :settings => NumberedRule { media: @media, selectors: far, settings: near }
  }
}

fn Group.remainder(self, rule: NumberedRule) -> NumberedRule? {
  rest = terms_on(rule, @side).filter(term => not @shared.has(term))
  if rest.is_empty() { return none }
  @rule(rest, terms_on(rule, opposite(@side)))
}

fn Group.donor(self, draft: Draft, at: Size) -> Donor? {
  rule = draft.rules[at]
  others = terms_on(rule, opposite(@side))

  // If anything is left of the rule, its other side has to be written twice.
  is_emptied = terms_on(rule, @side).size == @shared.size
  gain = draft.terms.size_of(@shared) - if is_emptied { 0 } else { draft.terms.size_of(others) }
  if gain <= 0 { return none }

  (can_precede, can_follow) = match @side {
    :selectors => (true, true)
    :settings => try ways_out(draft, @shared, rule.settings)
  }

  gaps = draft.reach(@rule(@shared, others), Gaps { first: at, last: at + 1 })
  Donor {
    at,
    gain,
    gaps: Gaps {
      first: if can_precede { gaps.first } else { at + 1 },
      last: if can_follow { gaps.last } else { at },
    },
  }
}

// Says whether `shared` can go before the rest of a rule's settings, and whether after them, with
// each conflicting pair still in order. Returns none if neither will do.
fn ways_out(draft: Draft, shared: [Term], settings: [Term]) -> (Bool, Bool)? {
  var can_precede = true, can_follow = true
  for rank, term in shared {
    place = settings.find(term) else panic("a donor has all of its group's terms")
    for at, other in settings {
      if not draft.terms.conflict(term, other) { continue }
      if shared.find(other) is some(other_rank) {
        if (other_rank < rank) != (at < place) { return none }
      } else if at < place {
        can_precede = false
      } else {
        can_follow = false
      }
    }
  }

  if can_precede or can_follow { (can_precede, can_follow) } else { none }
}

// Returns the first gap where the donors that can reach it gain the most.
fn best_gap(draft: Draft, media: Size, donors: [Donor]) -> Size {
  var steps = List.filled(draft.rules.size + 2, 0)
  for donor in donors {
    steps[donor.gaps.first] += donor.gain
    steps[donor.gaps.last + 1] -= donor.gain
  }

  var best: Size = 0, best_gain = 0, total = 0
  for gap in 0..=draft.rules.size {
    total += steps[gap]
    if total <= best_gain { continue }
    gain = total - draft.wrapping_cost(media, gap)
    if gain > best_gain { (best, best_gain) = (gap, gain) }
  }

  best
}
