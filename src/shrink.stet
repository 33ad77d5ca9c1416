// Makes the shorter sheet, and has both the old module and our own check confirm it.
import scan
import ./cascade { Target }
import ./lines
import ./old_module { Kind, Mode, OldModule, Reading, Unsupported, Verdict }
import ./outlook
import ./promises { resolves_alike }
import ./reader
import ./requirements { Fault, Requirements, has_selectors_among }
import ./search
import ./sheet { Rule }
import ./templates

pub data Message { name: Text, html: Text }

pub data Outcome {
  text: Text,
  old_size: Size,
  element_count: Int,
  untouchable_count: Int,
  lacks_room: Bool = false,  // It needs more line feeds, but they'd make the output too long.
}

// A kind of element that the old module styles differently under the new sheet.
pub data Difference { file_name: Text, kind: Kind, width: Int }

pub data Uncheckable { file_name: Text, element: Unsupported }

pub fn shrink(original: Str, messages: [Message], widths: [Int]) -> Outcome {
  claim if succeeds { promises.are_kept(original, result.text, messages, widths) }
  claim if succeeds { promises.lists_same_untouchables(original, result.text) }
  claim if succeeds { result.text.size <= result.old_size }

  // The size that's reported for the old module, and that the check enforces, is the real one.
  claim if succeeds {
    any OldModule.merge(given) returned merged {
      given == original and result.old_size == merged.size
    }
  }

  claim if succeeds {
    any Requirements.check(_, checked, max_size) returned _ {
      checked == result.text and max_size == result.old_size
    }
  }

  (readings, requirements) = prepare(original, messages, widths)
  rules = requirements.original
  old_text = OldModule.merge(original)
  var text = sheet.write(search.regroup(rules, requirements.targets))
  if text.size > old_text.size { text = improve_on(old_text, requirements.targets) }
  confirm(original, text, readings, requirements, max_size: old_text.size)

  element_count = messages.map(message => count_elements(message)).sum()
  untouchable_count = rules.count(rule => rule.untouchable_text is not none)
  Outcome { text, old_size: old_text.size, element_count, untouchable_count }
}

// Adds the line feeds that `max_line` calls for, or as many of the first ones as there's room for.
pub fn break_lines(
  original: Str,
  plain: Outcome,
  messages: [Message],
  widths: [Int],
  max_line: Int?,
  room: Size,
) -> Outcome {
  claim if succeeds {
    promises.is_broken_from(plain.text, result.text, original, messages, widths, max_line)
      and promises.has_same_figures(plain, result)
      and plain.text.size <= result.text.size <= plain.text.size + room
  }

  claim if succeeds and templates.has_tag(result.text.bytes) { templates.has_tag(plain.text.bytes) }

  claim if succeeds and result.text != plain.text {
    any Requirements.check(_, checked, _) returned _ { checked == result.text }
  }

  limit = max_line else return plain
  needed = lines.plan_feeds(plain.text, limit) catch _ { fail Fault.unreadable }
  feeds = needed.first_items(room)
  lacks_room = needed.size > room
  if feeds.is_empty() { return Outcome { ..plain, lacks_room } }

  // A line feed in the wrong place could change a rule, so the new text is confirmed like any
  // other.
  text = lines.add_feeds(plain.text, feeds)
  (readings, requirements) = prepare(original, messages, widths) catch scan.ParseError(_) {
    panic("shrink has read it")
  }

  confirm(original, text, readings, requirements, max_size: plain.text.size + room)

  prove promises.keeps_styles(original, text, messages, widths)
  Outcome { ..plain, text, lacks_room }
}

// Finds all that a new text for this sheet has to be confirmed against.
fn prepare(original: Str, messages: [Message], widths: [Int]) -> (List<Reading>, Requirements) {
  rules = reader.read(original)
  readings = readings_of(messages)
  selectors = selectors_in(rules)
  targets = find_targets(selectors, readings)
  (readings, Requirements { original: rules, selectors, targets, widths })
}

fn confirm(
  original: Str,
  text: Str,
  readings: [Reading],
  requirements: Requirements,
  max_size: Size,
) {
  for at, reading in readings {
    invariant every done in readings[..at] {
      every width in requirements.widths { resolves_alike(original, text, done, width) }
    }

    compare_styles(original, text, reading, requirements.widths)
  }

  requirements.check(text, max_size)
  if OldModule.untouchables(text) != OldModule.untouchables(original) {
    fail Fault.untouchable_changed
  }
}

pub fn count_elements(message: Message) -> Int {
  kinds_in(message.reading(:standards), []).filter(is_reported).sum(kind => kind.members.size)
}

// Every message has these three, so they're only counted where the user wrote them.
fn is_reported(kind: Kind) -> Bool {
  not (kind.is_left_out and kind.tag is "html" | "head" | "body")
}

// The search is greedy, so it can be led away from merges that the old module finds. Then it starts
// again from the old module's sheet.
fn improve_on(old_text: Str, targets: [Target]) -> Text {
  old_rules = reader.read(old_text) catch _ { fail Fault.unreadable }
  text = sheet.write(search.regroup(old_rules, targets))
  if text.size < old_text.size { text } else { old_text }
}

pub fn readings_of(messages: [Message]) -> List<Reading> {
  claim every message in messages {
    every mode: Mode {
      result.has(message.reading(mode)) and every verdicts in outlook.verdicts(message.html) {
        result.has(message.reading(mode, verdicts))
      }
    }
  }

  readings_in(messages, :standards) + readings_in(messages, :quirks)
}

fn readings_in(messages: [Message], mode: Mode) -> List<Reading> {
  messages.map(message => message.reading(mode))
    + messages.flat_map(message => as_outlook_reads(message, mode))
}

pub fn Message.reading(self, mode: Mode, verdicts: [Verdict] = []) -> Reading {
  Reading { file_name: @name, html: @html, mode, verdicts }
}

fn as_outlook_reads(message: Message, mode: Mode) -> List<Reading> {
  outlook.verdicts(message.html).map(verdicts => message.reading(mode, verdicts))
}

fn kinds_in(reading: Reading, selectors: [Text]) -> List<Kind> {
  OldModule.kinds(reading, selectors) catch Unsupported(element) {
    fail Uncheckable { file_name: reading.file_name, element }
  }
}

fn selectors_in(rules: [Rule]) -> List<Text> {
  claim has_selectors_among(rules, result)

  Set.of(rules.flat_map(rule => rule.selectors)).keys()
}

spec fn has_targets_for(targets: [Target], selectors: [Text], reading: Reading) -> Bool {
  any OldModule.kinds(given, asked) returned kinds {
    given == reading and asked == selectors and every kind in kinds {
      any target in targets {
        identical(target, Target { picked_by: Set.of(kind.selectors) })
      }
    }
  }
}

// Returns one target for all the elements that the same selectors pick.
fn find_targets(selectors: [Text], readings: [Reading]) -> List<Target> {
  claim if succeeds {
    every reading in readings { has_targets_for(result, selectors, reading) }
  }

  var distinct = Set<List<Text>>()
  for reading in readings {
    for kind in kinds_in(reading, selectors) { distinct.add(kind.selectors) }
  }

  distinct.map(picks => Target { picked_by: Set.of(picks) })
}

fn compare_styles(original: Str, shorter: Str, reading: Reading, widths: [Int]) {
  claim if succeeds {
    every width in widths { resolves_alike(original, shorter, reading, width) }
  }

  for width in widths {
    before = OldModule.resolve(original, reading, width)
    after = OldModule.resolve(shorter, reading, width)
    if after == before { continue }
    for at, kind in kinds_in(reading, []) {
      if after.get(at) != before.get(at) {
        fail Difference { file_name: reading.file_name, kind, width }
      }
    }

    panic("the old module gives one style for each kind")
  }
}
