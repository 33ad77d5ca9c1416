// The old module gives one answer for each kind of element. This spreads it over the kind's
// members.
import ./old_module { Kind, OldModule, Reading }

pub data FoundElement { tag: Text, line: Int, is_left_out: Bool, selectors: List<Text> }

pub fn find_elements(reading: Reading, selectors: [Text]) -> List<FoundElement> {
  var kind_of = Map<Size, Kind>()
  for kind in OldModule.kinds(reading, selectors) {
    for at in kind.members { kind_of[at] = kind }
  }

  elements = OldModule.elements(reading)
  List.filled_by(elements.size, at => FoundElement {
    tag: kind_of[at].tag,
    line: elements[at].line,
    is_left_out: kind_of[at].is_left_out,
    selectors: kind_of[at].selectors,
  })
}
