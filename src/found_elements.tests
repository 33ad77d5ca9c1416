// The old module gives one answer for the elements that are alike. This spreads it over all of
// them.
import ./old_module { Element, OldModule, Reading }

pub fn find_elements(reading: Reading, selectors: [Text]) -> List<Element> {
  var firsts = Map<Size, Element>()
  for element in OldModule.elements(reading, selectors) {
    for at in element.alike { firsts[at] = element }
  }

  nodes = OldModule.nodes(reading)
  List.filled_by(nodes.size, at => Element { ..firsts[at], line: nodes[at].line })
}
