// Says what HTML stands for a list of elements. Nothing here is built: the claims on the markup
// refer to it.

// A value is as the caller means it, before it's escaped.
pub spec data Attribute { name: List<u8>, value: List<u8> }

// An element with no end tag, such as a <source> or an <img>.
pub spec data Element { name: List<u8>, attributes: List<Attribute> }

pub spec fn written_picture(children: [Element]) -> [u8] {
  "<picture>\n" + written_elements(children) + "</picture>"
}

pub spec fn written_elements(elements: [Element]) -> [u8] {
  last = elements.last() else return []
  written_elements(elements[..elements.size - 1]) + written_element(last)
}

pub spec fn written_element(element: Element) -> [u8] {
  "  <" + element.name + written_attributes(element.attributes) + ">\n"
}

pub spec fn written_attributes(attributes: [Attribute]) -> [u8] {
  attributes.flat_map(attribute => written_attribute(attribute.name, attribute.value))
}

pub spec fn written_attribute(name: [u8], value: [u8]) -> [u8] {
  " " + name + "=\"" + value.html_escaped() + "\""
}
