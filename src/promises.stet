// SPEC.md's three promises, stated for the claims. A proof can't see into Python, so they're in
// terms of what the old module was asked, and what it answered.
import ./cascade { Target }
import ./old_module { OldModule }
import ./requirements { has_selectors_among, read_back, untouchables }
import ./sheet { Rule }
import ./shrink { Message, views_of }

pub spec fn are_kept(original: Str, text: Str, messages: [Message], widths: [Int]) -> Bool {
  read_back(original) is some(before)
    and read_back(text) is some(after)
    and untouchables(after) == untouchables(before)
    and is_no_longer_than_merged(original, text)
    and every view in views_of(messages) {
      keeps_settings(before, after, view.html, widths)
        and every width in widths { resolves_alike(original, text, view.html, width) }
    }
}

spec fn is_no_longer_than_merged(original: Str, text: Str) -> Bool {
  any OldModule.merge(given) returned merged { given == original and text.size <= merged.size }
}

// The message was searched for every selector in either sheet, and each of its elements ends up
// with the same settings under both.
spec fn keeps_settings(before: [Rule], after: [Rule], html: Str, widths: [Int]) -> Bool {
  any OldModule.elements(searched, selectors) returned elements {
    searched == html
      and has_selectors_among(before, selectors)
      and has_selectors_among(after, selectors)
      and every element in elements {
        cascade.same_settings(
          before,
          after,
          [Target { picked_by: Set.of(element.selectors) }],
          widths,
        )
      }
  }
}

// The old module resolved both sheets, and gave the same styles for them.
pub spec fn resolves_alike(original: Str, text: Str, html: Str, width: Int) -> Bool {
  any OldModule.resolve(first, first_html, first_width) returned before {
    first == original
      and first_html == html
      and first_width == width
      and any OldModule.resolve(second, second_html, second_width) returned after {
        second == text and second_html == html and second_width == width and after == before
      }
  }
}

// The old module finds the marks for itself, so this holds even if our reader misses one.
pub spec fn lists_same_untouchables(original: Str, text: Str) -> Bool {
  any OldModule.untouchables(first) returned before {
    first == original
      and any OldModule.untouchables(second) returned after { second == text and after == before }
  }
}
