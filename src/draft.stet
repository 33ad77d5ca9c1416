// A sheet that's being rearranged. It knows where a rule can safely stand.
//
// Two rules clash if they can apply to the same element at the same width, and have settings that
// may override each other. Rules that don't clash can trade places with no effect.
import bitset { BitSet }
import ./cascade { Target }
import ./sheet { Media, Rule }
import ./terms { Term, Terms }

// A rule, with numbers for its parts. No term appears in it twice.
pub data Block {
  media: Size,
  selectors: List<Term>,
  settings: List<Term>,
  untouchable_text: Text? = none,
}

// Places to put a block, from `first` to `last` inclusive. Gap n is just before block n.
pub data Gaps { first: Size, last: Size }

pub type Draft { pub readonly terms: Terms, pub readonly blocks: List<Block>, media: List<Media> }

pub fn Draft.new(rules: [Rule], targets: [Target]) -> Draft {
  terms = Terms.new(rules, targets)
  var media: List<Media> = [Media {}]
  blocks = rules.map(rule => {
    media.push_unique(rule.media)
    Block {
      media: media.find(rule.media) else panic("it was just added"),
      selectors: without_repeats(rule.selectors.map(selector => terms.of_selector(selector))),
      settings: without_repeats(rule.settings.map(setting => terms.of_setting(setting))),
      untouchable_text: rule.untouchable_text,
    }
  })

  Draft { terms, blocks, media }
}

// Keeps the last of each term, since that's the one that wins.
pub fn without_repeats(terms: [Term]) -> List<Term> { Set.of(terms.reversed()).keys().reversed() }

pub fn Draft.rules(self) -> List<Rule> {
  @blocks.map(block => Rule {
    media: @media[block.media],
    selectors: block.selectors.map(term => @terms.selector(term)),
    settings: block.settings.map(term => @terms.setting(term)),
    untouchable_text: block.untouchable_text,
  })
}

// Returns the gaps that `moving` can get to without passing a block that it clashes with. It's free
// to stand anywhere in `start`.
pub fn Draft.reach(self, moving: Block, start: Gaps) -> Gaps {
  var conflicts = BitSet.new(), gaps = start
  for term in moving.selectors + moving.settings { conflicts.add_all(@terms.conflicts[term]) }
  while gaps.first > 0 and not @clashes(moving.media, conflicts, @blocks[gaps.first - 1]) {
    gaps.first -= 1
  }

  while gaps.last < @blocks.size and not @clashes(moving.media, conflicts, @blocks[gaps.last]) {
    gaps.last += 1
  }

  gaps
}

fn Draft.clashes(self, media: Size, conflicts: BitSet, other: Block) -> Bool {
  // We can't tell what an at-rule does, so nothing passes one.
  if other.selectors.is_empty() { return true }

  // This looks at all widths, and not just the listed ones, since readers have all sorts of
  // screens.
  other.settings.any(term => conflicts.has(term))
    and other.selectors.any(term => conflicts.has(term))
    and @media[media].overlaps(@media[other.media])
}
