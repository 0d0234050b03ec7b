// Says what HTML stands for a list of elements, and proves that a browser reads the same elements
// back from it. Nothing here is built: the claims on the markup refer to it.

import markup { ends_in_tag, ends_in_text, is_simple_html, quoted_attributes, tag_names }

// A value is as the caller means it, before it's escaped.
pub spec data Attribute { name: List<u8>, value: List<u8> }

// An element with no end tag, such as a <source> or an <img>.
pub spec data Element { name: List<u8>, attributes: List<Attribute> }

pub spec fn written_picture(children: [Element]) -> [u8] {
  "<picture>\n" + written_elements(children) + "</picture>"
}

pub spec fn written_elements(elements: [Element]) -> [u8] {
  last = elements.last() else return []
  written_elements(elements[..elements.size - 1]) + written_element(last)
}

pub spec fn written_element(element: Element) -> [u8] {
  "  <" + element.name + written_attributes(element.attributes) + ">\n"
}

pub spec fn written_attributes(attributes: [Attribute]) -> [u8] {
  attributes.flat_map(attribute => written_attribute(attribute.name, attribute.value))
}

pub spec fn written_attribute(name: [u8], value: [u8]) -> [u8] {
  " " + name + "=\"" + value.html_escaped() + "\""
}

// Whether a browser's tokenizer finds these elements inside a <picture>, and nothing else.
pub spec fn reads_as_picture(html: [u8], children: [Element]) -> Bool {
  has_read(html, ["picture"] + names(children) + ["picture"], all_attributes(children))
    and ends_in_text(html)
}

spec fn has_read(html: [u8], tags: [List<u8>], attributes: [Attribute]) -> Bool {
  is_simple_html(html)
    and tag_names(html) == tags
    and quoted_attributes(html) == attributes.map(one => (one.name, one.value.html_escaped()))
}

spec fn names(elements: [Element]) -> [List<u8>] { elements.map(element => element.name) }

spec fn all_attributes(elements: [Element]) -> [Attribute] {
  elements.flat_map(element => element.attributes)
}

// This asks nothing of the attributes' values.
pub spec fn Element.is_well_named(self) -> Bool {
  (@name == "source" or @name == "img") and are_well_named(@attributes)
}

pub spec fn are_well_named(attributes: [Attribute]) -> Bool {
  every attribute in attributes {
    attribute.name.size > 0 and every c in attribute.name { c is 'a'..='z' }
  }
}

pub proof fn written_in_turn(earlier: [Element], later: [Element]) {
  claim written_elements(earlier + later) == written_elements(earlier) + written_elements(later)

  if later.size > 0 { written_in_turn(earlier, later[..later.size - 1]) }
}

pub proof fn a_picture_reads_back(children: [Element]) {
  require every child in children { child.is_well_named() }
  claim reads_as_picture(written_picture(children), children)

  elements_read_back("<picture>\n", ["picture"], children)
  markup.after_end_tag("<picture>\n" + written_elements(children), "picture")
}

proof fn elements_read_back(before: [u8], tags: [List<u8>], elements: [Element]) {
  require ends_in_text(before), has_read(before, tags, [])
  require every element in elements { element.is_well_named() }

  spec html = before + written_elements(elements)
  claim ends_in_text(html) and has_read(html, tags + names(elements), all_attributes(elements))

  if elements.last() is some(last) {
    earlier = elements[..elements.size - 1]
    elements_read_back(before, tags, earlier)
    an_element_reads_back(
      before + written_elements(earlier),
      tags + names(earlier),
      all_attributes(earlier),
      last,
    )
  }
}

proof fn an_element_reads_back(
  before: [u8],
  tags: [List<u8>],
  read: [Attribute],
  element: Element,
) {
  require ends_in_text(before), has_read(before, tags, read), element.is_well_named()

  spec html = before + written_element(element)
  claim ends_in_text(html) and has_read(html, tags + [element.name], read + element.attributes)

  markup.after_tag_name(before + "  ", element.name)
  opened = before + "  " + "<" + element.name
  attributes_read_back(opened, element.name, tags, read, element.attributes)
  filled = opened + written_attributes(element.attributes)
  markup.after_closing_bracket(filled, element.name)
  markup.after_text(filled + ">", "\n")
}

proof fn attributes_read_back(
  before: [u8],
  tag: [u8],
  tags: [List<u8>],
  read: [Attribute],
  attributes: [Attribute],
) {
  require ends_in_tag(before, tag), has_read(before, tags, read), are_well_named(attributes)

  spec html = before + written_attributes(attributes)
  claim ends_in_tag(html, tag) and has_read(html, tags, read + attributes)

  if attributes.last() is some(last) {
    earlier = attributes[..attributes.size - 1]
    attributes_read_back(before, tag, tags, read, earlier)
    html_reads_back(last.value)
    so_far = before + written_attributes(earlier)
    markup.after_attribute(so_far, tag, last.name, last.value.html_escaped())
    prove html == so_far + " " + last.name + "=\"" + last.value.html_escaped() + "\""
  }
}
