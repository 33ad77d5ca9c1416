// Checks that nothing has moved past a rule outside the style language that's in its way. ./outside
// proves that it then doesn't matter which of those rules apply.
import ./outside { rules_among }
import ./properties
import ./sheet { Media, Rule, Setting }

// One setting for one selector. Regrouping moves these around, and keeps them all.
pub data Entry { media: Media, selector: Text, setting: Setting }

// How many outside rules stand before an entry's first place in a sheet, and before its last.
data Extent { first: Int, last: Int }

spec fn holds(rule: Rule, entry: Entry) -> Bool {
  not rule.is_outside
    and rule.media == entry.media
    and rule.selectors.has(entry.selector)
    and rule.settings.has(entry.setting)
}

// These two say whether an entry is anywhere before, or after, the outside rule with this number.
spec fn precedes(rules: [Rule], entry: Entry, number: Int) -> Bool {
  last = rules.last() else return false
  earlier = rules[..rules.size - 1]
  (holds(last, entry) and rules_among(earlier).size <= number) or precedes(earlier, entry, number)
}

pub spec fn follows(rules: [Rule], entry: Entry, number: Int) -> Bool {
  claim if result { number < rules_among(rules).size }

  last = rules.last() else return false
  earlier = rules[..rules.size - 1]
  (holds(last, entry) and rules_among(earlier).size > number) or follows(earlier, entry, number)
}

// Says whether it could matter on which side of an outside rule an entry stands.
spec fn may_clash(rule: Rule, entry: Entry) -> Bool {
  rule.selectors.is_empty()
    or (rule.media.overlaps(entry.media) and any other in rule.settings {
      other != entry.setting
        and (other.name == entry.setting.name
          or properties.may_compete(other.name, entry.setting.name))
    })
}

// The claims need the version above, since `may_compete` isn't proved to return.
fn is_in_the_way(rule: Rule, entry: Entry) -> Bool {
  claim result == may_clash(rule, entry)

  rule.selectors.is_empty()
    or (rule.media.overlaps(entry.media)
      and rule.settings.any(
        other => other != entry.setting and properties.may_compete(other.name, entry.setting.name)
      ))
}

pub spec fn nothing_passes(a: [Rule], b: [Rule]) -> Bool {
  rules_among(a) == rules_among(b) and every number, rule in rules_among(a) {
    every entry: Entry {
      if may_clash(rule, entry) {
        precedes(a, entry, number) == precedes(b, entry, number)
          and follows(a, entry, number) == follows(b, entry, number)
      }
    }
  }
}

// Says whether every setting is still on the same sides of each outside rule that's in its way.
pub fn keep_their_sides(a: [Rule], b: [Rule]) -> Bool {
  claim result == nothing_passes(a, b)

  outside = a.filter(rule => rule.is_outside)
  if outside != b.filter(rule => rule.is_outside) { return false }
  if outside.is_empty() { return true }
  before = extents_in(a)
  after = extents_in(b)
  before.all((entry, extent) => stays(entry, extent, after.get(entry), outside))
    and after.all((entry, extent) => before.has(entry) or stays(entry, none, extent, outside))
}

fn stays(entry: Entry, before: Extent?, after: Extent?, outside: [Rule]) -> Bool {
  claim result == every number, rule in outside {
    if may_clash(rule, entry) { sides(before, number) == sides(after, number) }
  }

  for number, rule in outside {
    if sides(before, number) != sides(after, number) and is_in_the_way(rule, entry) { return false }
  }

  true
}

fn sides(extent: Extent?, number: Int) -> (Bool, Bool) {
  Extent { first, last } = extent else return (false, false)
  (first <= number, last > number)
}

fn extents_in(rules: [Rule]) -> Map<Entry, Extent> {
  claim every entry: Entry {
    every number: Int {
      sides(result.get(entry), number)
        == (precedes(rules, entry, number), follows(rules, entry, number))
    }
  }

  var extents = Map<Entry, Extent>(), passed = 0
  for at, rule in rules {
    invariant passed == rules_among(rules[..at]).size
    invariant every entry: Entry {
      if extents.get(entry) is some(extent) { extent.first <= passed and extent.last <= passed }
    }

    if rule.is_outside { passed += 1 } else { record(entries_in(rule), passed, edit extents) }
  }

  extents
}

fn entries_in(rule: Rule) -> List<Entry> {
  claim every entry: Entry {
    (not rule.is_outside and result.has(entry)) == holds(rule, entry)
  }

  rule.selectors.flat_map(selector => rule.settings.map(setting => Entry {
    media: rule.media,
    selector,
    setting,
  }))
}

fn record(entries: [Entry], passed: Int, edit extents: Map<Entry, Extent>) {
  claim every entry: Entry {
    if entries.has(entry) {
      extents.get(entry) == stretched((old extents).get(entry), passed)
    } else {
      extents.get(entry) == (old extents).get(entry)
    }
  }

  for entry in entries { extents[entry] = stretched(extents.get(entry), passed) }
}

fn stretched(extent: Extent?, passed: Int) -> Extent {
  Extent { first: extent?.first else passed, last: passed }
}
