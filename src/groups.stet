// Plans how to write once what several rules have in common. Rules that share settings can give
// them up to one rule with all their selectors. In the same way, rules that share selectors can
// give them up to one rule with all their settings.
import ./draft { Block, Change, Draft, Gaps, without_repeats }
import ./terms { Term }

pub type Side = selectors | settings

// Terms that are on one side of several rules.
pub data Group { media: Size, side: Side, shared: List<Term> }

// A block that can give up a group's terms, to a rule in one of `gaps`, and save `gain` bytes.
data Donor { at: Size, gain: Int, gaps: Gaps }

table opposite(side: Side) -> Side {
  :selectors => :settings
  :settings  => :selectors
}

fn terms_on(block: Block, side: Side) -> [Term] {
  match side {
    :selectors => block.selectors
    :settings => block.settings
  }
}

// Returns each term that's used twice, and all that each pair of blocks has in common.
pub fn find(draft: Draft) -> List<Group> {
  var groups = Set<Group>(), holders = Map<(Size, Term), List<Size>>()
  for at, block in draft.blocks {
    if block.untouchable_text is not none { continue }
    for side in Side.all {
      var in_common = Map<Size, List<Term>>()
      for term in terms_on(block, side) {
        edit earlier = holders.get_or_insert((block.media, term), [])
        if earlier.size == 1 {
          groups.add(Group { media: block.media, side, shared: [term] })
        }

        for other in earlier { in_common.get_or_insert(other, []).push(term) }
        earlier.push(at)
      }

      for _, shared in in_common {
        if shared.size == 1 { continue }

        // Where the order doesn't matter, sort it, so that each group is found just once.
        is_ordered = side == :settings and have_conflict(draft, shared)
        groups.add(Group {
          media: block.media,
          side,
          shared: if is_ordered { shared } else { shared.sorted() },
        })
      }
    }
  }

  groups.keys()
}

fn have_conflict(draft: Draft, settings: [Term]) -> Bool {
  settings.any(a => settings.any(b => draft.terms.conflict(a, b)))
}

// Returns the change that combines as much as it safely can, or none if no two blocks can meet.
pub fn Group.plan(self, draft: Draft) -> Change? {
  var donors = List<Donor>()
  for at, block in draft.blocks {
    if @is_in(block) and @donor(draft, at) is some(donor) { donors.push(donor) }
  }

  gap = best_gap(draft, @media, donors)
  donors.retain(donor => donor.gaps.first <= gap <= donor.gaps.last)
  if donors.size < 2 { return none }

  // The donors' own terms stay in the order that they had in the sheet.
  others = donors.flat_map(donor => copy terms_on(draft.blocks[donor.at], opposite(@side)))
  Change {
    gap,
    added: [@block(@shared, without_repeats(others))],
    replaced: donors.map(donor => (donor.at, @remainder(draft.blocks[donor.at]))),
  }
}

fn Group.is_in(self, block: Block) -> Bool {
  block.media == @media
    and block.untouchable_text is none
    and @shared.all(term => terms_on(block, @side).has(term))
}

fn Group.block(self, near: [Term], far: [Term]) -> Block {
  match @side {
    :selectors => Block { media: @media, selectors: near, settings: far }
    :settings => Block { media: @media, selectors: far, settings: near }
  }
}

fn Group.remainder(self, block: Block) -> Block? {
  rest = terms_on(block, @side).filter(term => not @shared.has(term))
  if rest.is_empty() { return none }
  @block(rest, terms_on(block, opposite(@side)))
}

fn Group.donor(self, draft: Draft, at: Size) -> Donor? {
  block = draft.blocks[at]
  others = terms_on(block, opposite(@side))

  // If anything is left of the block, its other side has to be written twice.
  is_emptied = terms_on(block, @side).size == @shared.size
  gain = draft.terms.size_of(@shared) - if is_emptied { 0 } else { draft.terms.size_of(others) }
  if gain <= 0 { return none }

  (can_precede, can_follow) = match @side {
    :selectors => (true, true)
    :settings => try ways_out(draft, @shared, block.settings)
  }

  gaps = draft.reach(@block(@shared, others), Gaps { first: at, last: at + 1 })
  Donor {
    at,
    gain,
    gaps: Gaps {
      first: if can_precede { gaps.first } else { at + 1 },
      last: if can_follow { gaps.last } else { at },
    },
  }
}

// Says whether `shared` can go before the rest of a block's settings, and whether after them, with
// each conflicting pair still in order. Returns none if neither will do.
fn ways_out(draft: Draft, shared: [Term], settings: [Term]) -> (Bool, Bool)? {
  var can_precede = true, can_follow = true
  for rank, term in shared {
    place = settings.find(term) else panic("a donor has all of its group's terms")
    for at, other in settings {
      if not draft.terms.conflict(term, other) { continue }
      if shared.find(other) is some(other_rank) {
        if (other_rank < rank) != (at < place) { return none }
      } else if at < place {
        can_precede = false
      } else {
        can_follow = false
      }
    }
  }

  if can_precede or can_follow { (can_precede, can_follow) } else { none }
}

// Returns the first gap where the donors that can reach it gain the most.
fn best_gap(draft: Draft, media: Size, donors: [Donor]) -> Size {
  var steps = List.filled(draft.blocks.size + 2, 0)
  for donor in donors {
    steps[donor.gaps.first] += donor.gain
    steps[donor.gaps.last + 1] -= donor.gain
  }

  var best: Size = 0, best_gain = 0, total = 0
  for gap in 0..=draft.blocks.size {
    total += steps[gap]
    if total <= best_gain { continue }
    gain = total - draft.wrapping_cost(media, gap)
    if gain > best_gain { (best, best_gain) = (gap, gain) }
  }

  best
}
