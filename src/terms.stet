// Numbers a sheet's selectors and settings, and works out once which pairs of them conflict. The
// search treats the two alike, and calls them both terms.
import bitset { BitSet }
import ./cascade { Target }
import ./properties
import ./sheet { Rule, Setting }

pub type Term = Size

// The selectors are numbered first, and then the settings.
pub type Terms {
  selectors: List<Text>,
  settings: List<Setting>,
  selector_terms: Map<Text, Term>,
  setting_terms: Map<Setting, Term>,

  // Each term's bytes, with the one punctuation mark that follows it. They add up to a rule's size.
  sizes: List<Size>,

  // For a selector, those that may pick the same element. For a setting, the others that may
  // override it.
  pub readonly conflicts: List<BitSet>,
}

pub fn Terms.new(rules: [Rule], targets: [Target]) -> Terms {
  selectors = Set.of(rules.flat_map(rule => rule.selectors)).keys()
  settings = Set.of(rules.flat_map(rule => rule.settings)).keys()
  var selector_terms = Map<Text, Term>(), setting_terms = Map<Setting, Term>()
  for at, selector in selectors { selector_terms[selector] = at }
  for at, setting in settings { setting_terms[setting] = selectors.size + at }

  Terms {
    sizes: selectors.map(selector => Size(selector.size + 1))
      + settings.map(setting => Size(setting.written().size + 1)),
    conflicts: selector_conflicts(selector_terms, targets) + setting_conflicts(setting_terms),
    selectors,
    settings,
    selector_terms,
    setting_terms,
  }
}

fn selector_conflicts(terms: Map<Text, Term>, targets: [Target]) -> List<BitSet> {
  var conflicts = List.filled(terms.size, BitSet.new())
  for target in targets {
    together = BitSet.of(target.picked_by.filter_map(selector => terms.get(selector)))
    for term in together.iter() { conflicts[term].add_all(together) }
  }

  // A selector that picks nothing in the messages, such as `a:hover` or a hook for one mail client,
  // might pick anything.
  unseen = BitSet.of(terms.values().filter(term => conflicts[term].is_empty()))
  everything = BitSet.of(terms.values())
  for edit others in conflicts {
    others.add_all(if others.is_empty() { everything } else { unseen })
  }

  conflicts
}

fn setting_conflicts(terms: Map<Setting, Term>) -> List<BitSet> {
  var by_name = Map<Text, BitSet>(), rivals = Map<Text, BitSet>()
  for setting, term in terms { by_name.get_or_insert(setting.name, BitSet.new()).add(term) }
  for name, _ in by_name {
    edit found = rivals.get_or_insert(name, BitSet.new())
    for other, theirs in by_name {
      if properties.may_compete(name, other) { found.add_all(theirs) }
    }
  }

  terms.map((setting, term) => {
    var others = rivals[setting.name]
    others.remove(term)
    others
  })
}

pub fn Terms.of_selector(self, selector: Str) -> Term { @selector_terms[selector] }
pub fn Terms.of_setting(self, setting: Setting) -> Term { @setting_terms[setting] }
pub fn Terms.selector(self, term: Term) -> Text { @selectors[term] }
pub fn Terms.setting(self, term: Term) -> Setting { @settings[term - @selectors.size] }

pub fn Terms.count(self) -> Size { @sizes.size }
pub fn Terms.size_of(self, terms: [Term]) -> Int { terms.sum(term => @sizes[term]) }
pub fn Terms.conflict(self, a: Term, b: Term) -> Bool { @conflicts[a].has(b) }
