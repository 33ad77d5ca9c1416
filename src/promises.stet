// SPEC.md's three promises, stated for the claims. A proof can't see into Python, so they're in
// terms of what the old module was asked, and what it answered.
import ./cascade { Target }
import ./old_module { Element, OldModule }
import ./outside
import ./requirements { has_selectors_among, read_back, untouchables }
import ./sheet { Rule }
import ./shrink { Message, View, views_of }

pub spec fn are_kept(original: Str, text: Str, messages: [Message], widths: [Int]) -> Bool {
  read_back(original) is some(before)
    and read_back(text) is some(after)
    and untouchables(after) == untouchables(before)
    and is_no_longer_than_merged(original, text)
    and every view in views_of(messages) {
      keeps_settings(before, after, view, widths)
        and every width in widths { resolves_alike(original, text, view, width) }
    }
}

spec fn is_no_longer_than_merged(original: Str, text: Str) -> Bool {
  any OldModule.merge(given) returned merged { given == original and text.size <= merged.size }
}

// The message was searched for every selector in either sheet, and each of its elements ends up
// with the same settings under both, whether or not a rule outside the language applies to it.
spec fn keeps_settings(before: [Rule], after: [Rule], view: View, widths: [Int]) -> Bool {
  any OldModule.elements(html, mode, selectors) returned elements {
    html == view.html
      and mode == view.mode
      and has_selectors_among(before, selectors)
      and has_selectors_among(after, selectors)
      and every element in elements { looks_the_same(before, after, element, widths) }
  }
}

spec fn looks_the_same(before: [Rule], after: [Rule], element: Element, widths: [Int]) -> Bool {
  opaque
  any target: Target {
    identical(target, Target { picked_by: Set.of(element.selectors) })
      and outside.same_settings(before, after, target, widths)
  }
}

// The old module resolved both sheets, and gave the same styles for them.
pub spec fn resolves_alike(original: Str, text: Str, view: View, width: Int) -> Bool {
  any OldModule.resolve(first, first_html, first_mode, first_width) returned before {
    first == original
      and first_html == view.html
      and first_mode == view.mode
      and first_width == width
      and any OldModule.resolve(second, second_html, second_mode, second_width) returned after {
        second == text
          and second_html == view.html
          and second_mode == view.mode
          and second_width == width
          and after == before
      }
  }
}

// The old module finds the marks for itself, so this holds even if our reader misses one.
pub spec fn lists_same_untouchables(original: Str, text: Str) -> Bool {
  any OldModule.untouchables(first) returned before {
    first == original
      and any OldModule.untouchables(second) returned after { second == text and after == before }
  }
}
