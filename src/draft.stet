// A sheet that's being rearranged. It knows its size, and where a rule can safely stand.
//
// Two rules clash if they can apply to the same element at the same width, and have settings that
// may override each other. Rules that don't clash can trade places with no effect.
import bitset { BitSet }
import ./cascade { Target }
import ./sheet { Media, Rule }
import ./terms { Term, Terms }

// A rule, with numbers for its parts. No term appears in it twice.
pub data NumberedRule {
  media: Size,
  selectors: List<Term>,
  settings: List<Term>,
  untouchable_text: Text? = none,
  is_outside: Bool = false,
}

// Places to put a rule, from `first` to `last` inclusive. Gap n is just before rule n.
pub data Gaps { first: Size, last: Size }

// Puts `added` in a gap. Each rule that's listed, in order, is replaced or else removed.
pub data Change { gap: Size, added: List<NumberedRule>, replaced: List<(Size, NumberedRule?)> }

pub type Draft {
  pub readonly terms: Terms,
  pub readonly rules: List<NumberedRule>,
  media: List<Media>,
}

const top_level = 0  // The number of the Media that's outside any @media block.

pub fn Draft.new(rules: [Rule], targets: [Target]) -> Draft {
  terms = Terms.new(rules, targets)
  var media: List<Media> = [Media {}]
  numbered = rules.map(rule => {
    media.push_unique(rule.media)
    NumberedRule {
      media: media.find(rule.media) else panic("it was just added"),
      selectors: without_repeats(rule.selectors.map(selector => terms.of_selector(selector))),
      settings: without_repeats(rule.settings.map(setting => terms.of_setting(setting))),
      untouchable_text: rule.untouchable_text,
      is_outside: rule.is_outside,
    }
  })

  Draft { terms, rules: numbered, media }
}

// Keeps the last of each term, since that's the one that wins.
pub fn without_repeats(terms: [Term]) -> List<Term> { Set.of(terms.reversed()).keys().reversed() }

pub fn Draft.sheet_rules(self) -> List<Rule> {
  @rules.map(rule => Rule {
    media: @media[rule.media],
    selectors: rule.selectors.map(term => @terms.selector(term)),
    settings: rule.settings.map(term => @terms.setting(term)),
    untouchable_text: rule.untouchable_text,
    is_outside: rule.is_outside,
  })
}

// Returns the gaps that `moving` can get to without passing a rule that it clashes with. It's free
// to stand anywhere in `start`.
pub fn Draft.reach(self, moving: NumberedRule, start: Gaps) -> Gaps {
  var conflicts = BitSet.new(), gaps = start
  for term in moving.selectors + moving.settings { conflicts.add_all(@terms.conflicts[term]) }
  while gaps.first > 0 and not @clashes(moving.media, conflicts, @rules[gaps.first - 1]) {
    gaps.first -= 1
  }

  while gaps.last < @rules.size and not @clashes(moving.media, conflicts, @rules[gaps.last]) {
    gaps.last += 1
  }

  gaps
}

fn Draft.clashes(self, media: Size, conflicts: BitSet, other: NumberedRule) -> Bool {
  // We can't tell what an at-rule does, so nothing passes one.
  if other.selectors.is_empty() { return true }

  // This looks at all widths, and not just the listed ones, since readers have all sorts of
  // screens.
  other.settings.any(term => conflicts.has(term))
    and other.selectors.any(term => conflicts.has(term))
    and @media[media].overlaps(@media[other.media])
}

// Returns the bytes that @media blocks would gain from a new rule in this gap.
pub fn Draft.wrapping_cost(self, media: Size, gap: Size) -> Int {
  before = @rules.get(gap - 1)?.media else top_level
  after = @rules.get(gap)?.media else top_level
  @opening_cost(before, media) + @opening_cost(media, after) - @opening_cost(before, after)
}

fn Draft.opening_cost(self, previous: Size, media: Size) -> Int {
  if media == previous { 0 } else { @media[media].wrapper_size() }
}

fn Draft.size_of(self, rule: NumberedRule) -> Int {
  rule.untouchable_text?.size else (@terms.size_of(rule.selectors) + @terms.size_of(rule.settings))
}

// Returns how many bytes shorter the written sheet would be.
pub fn Draft.saving(self, change: Change) -> Int {
  var saved = -change.added.sum(rule => @size_of(rule))
  for (at, rest) in change.replaced {
    saved += @size_of(@rules[at]) - (rest.map(rule => @size_of(rule)) else 0)
  }

  var media = @rules.map(rule => rule.media)
  saved += @wrappers_size(media)
  change.rearrange(edit media, rule => rule.media)
  saved - @wrappers_size(media)
}

fn Draft.wrappers_size(self, media: [Size]) -> Int {
  media.chunks_by(each => each).map(run => @media[run[0]].wrapper_size()).sum()
}

pub fn Draft.apply(edit self, change: Change) { change.rearrange(edit @rules, rule => rule) }

// Makes the change to a list that has an item for each rule.
fn Change.rearrange<T: Copy + Owned>(self, edit items: List<T>, item_for: fn(NumberedRule) -> T) {
  var gap = @gap
  for (at, rest) in reverse @replaced {
    if rest is some(rule) {
      items[at] = item_for(rule)
    } else {
      _ = items.remove(at)
      if at < gap { gap -= 1 }
    }
  }

  for rule in reverse @added { items.insert(gap, item_for(rule)) }
}
