// Draws rules for some drawn messages, and only then writes them out, loosely, as a person might.
// So tests know what a sheet says without asking a reader.
import random { Rng }
import ./drawn_messages { Drawn, Selector, draw_selector, one_of }
import ./old_module { Style }
import ./sheet { Media, Rule, Setting }

pub data DrawnSheet { text: Text, rules: List<Rule>, selectors: Map<Text, Selector> }

// Each condition as it's written, and what it means.
const conditions: List<(Text, Media)> = [
  ("(max-width: 600px)", Media { condition: "(max-width:600px)", max_width: 600 }),
  ("( MIN-WIDTH : 600px )", Media { condition: "(min-width:600px)", min_width: 600 }),
  ("only  screen", Media { condition: "only screen" }),
  (
    "all and (min-width:321px)\n and (max-width:599px)",
    Media {
      condition: "all and (min-width:321px) and (max-width:599px)",
      min_width: 321,
      max_width: 599,
    },
  ),
]

// The widths on both sides of those conditions' limits.
pub const telling_widths: List<Int> = [320, 321, 599, 600, 601]

pub fn draw_sheet(edit rng: Rng, messages: [Drawn]) -> DrawnSheet {
  var drawn = DrawnSheet { text: "", rules: [], selectors: Map() }
  for _ in 0..8 {
    selector = draw_selector(edit rng, messages[rng.below(messages.size)].elements)
    drawn.selectors[selector.text()] = selector
  }

  for _ in 0..rng.below(24) {
    if rng.below(5) > 0 {
      drawn.add_rule(edit rng, Media {})
      continue
    }

    (written, media) = conditions[rng.below(conditions.size)]
    drawn.text.add("@media {written}{blank(edit rng)}\{")
    for _ in 0..rng.below(3) { drawn.add_rule(edit rng, media) }
    drawn.text.add("{blank(edit rng)}}")
  }

  drawn
}

fn blank(edit rng: Rng) -> Text {
  one_of(edit rng, ["", "", " ", "\n\t", "\r\n", ` /* a{top:0} */`, "/* keep it short */"])
}

fn padded(edit rng: Rng, text: Str) -> Text { "{blank(edit rng)}{text}{blank(edit rng)}" }

fn draw_setting(edit rng: Rng) -> Setting {
  Setting {
    name: one_of(edit rng, ["color", "color", "font-family", "font-family", "--Gap", "--gap"]),
    value: one_of(edit rng, [
      "#123456",
      "#123456",
      "Arial, sans-serif",
      "Arial, sans-serif",
      "arial, sans-serif",
      `"}  /* keep */;"`,
      "url(a;b)",
    ]),
  }
}

fn loose_setting(edit rng: Rng, setting: Setting) -> Text {
  is_upper = not setting.name.starts_with("--") and rng.below(4) == 0
  name = if is_upper { setting.name.upper_ascii() } else { copy setting.name }
  "{padded(edit rng, name)}:{padded(edit rng, setting.value.replace(", ", ",\n  "))}"
}

fn loose_selector(edit rng: Rng, selector: Str) -> Text {
  spaced = selector.replace(" ", one_of(edit rng, [" ", "\n ", "/**/ "]))
  padded(edit rng, spaced.replace(">", one_of(edit rng, [">", " > ", ">\n"])))
}

fn DrawnSheet.add_rule(edit self, edit rng: Rng, media: Media) {
  selectors = rng.sample(@selectors.keys(), 1 + rng.below(min(2, @selectors.size)))
  settings = List.filled_by(1 + rng.below(3), _ => draw_setting(edit rng))
  heading = selectors.map(selector => loose_selector(edit rng, selector)).join(",")
  body = settings.map(setting => loose_setting(edit rng, setting)).join(";")
    + one_of(edit rng, ["", ";"])

  mark = one_of(edit rng, [
    "/* keep */",
    "/*KEEP*/",
    "/*\n Keep\n*/",
    "/* keep */ /* keep */",
    "/*\u{a0}keep\u{2003}*/",
  ])
  (text, is_marked) = match rng.below(16) {
    0 => ("{mark}{heading}\{{body}}", true)
    1 => ("{selectors.join(" , ")} \{{body} {mark}}", true)
    else => ("{heading}\{{body}}", false)
  }

  @text.add(padded(edit rng, text))
  @rules.push(Rule {
    media,
    selectors,
    settings,
    untouchable_text: if is_marked { text } else { none },
  })
}

// Works out each element's settings from the drawn tree, without the old module or our cascade.
pub fn styles_in(
  message: Drawn,
  rules: [Rule],
  selectors: Map<Text, Selector>,
  width: Int,
) -> List<Style> {
  List.filled_by(message.elements.size, at => {
    var style: Style = Map()
    for rule in rules {
      is_picked = rule.selectors.any(text => selectors[text].picks(message, at))
      if is_picked and rule.media.min_width <= width <= rule.media.max_width {
        for setting in rule.settings { style[setting.name] = setting.value }
      }
    }

    style
  })
}
