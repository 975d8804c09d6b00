// Gives each product's name a small number, so that a pair of products fits in one word.

pub type ProductId = u32

// The ids count up from 0, in the order that the names were added.
pub type Catalog { ids: Map<Text, ProductId> = Map(), names: List<Text> = [] }

pub table BadName | message: Str {
  not_utf8        | "a product's name isn't UTF-8"
  control         | "a product's name has a control character, such as a tab"
  quoted          | "names can't be quoted, so use a --separator that none of them contains"
}

pub fn Catalog.new() -> Catalog { Catalog {} }

pub fn Catalog.size(self) -> Size { @names.size }

pub fn Catalog.name(self, id: ProductId) -> Str { @names[id] }

pub fn Catalog.find(self, name: [u8]) -> ProductId? { try @ids.get(try name.utf8()) }

// Returns the name's id, which is a new one if the name is new.
pub fn Catalog.find_or_add(edit self, name: [u8]) -> ProductId {
  @find(name) else @add(checked_name(name))
}

// Returns a catalog of just these products, numbered in the order given. None may be repeated.
pub fn Catalog.subset(self, ids: [ProductId]) -> Catalog {
  var subset = Catalog.new()
  for id in ids { _ = subset.add(@name(id)) }
  subset
}

// The name has to be new.
fn Catalog.add(edit self, name: Str) -> ProductId {
  id = ProductId(@names.size)
  @ids[name] = id
  @names.push(name)
  id
}

// A tab in a name would shift the output's columns, and a quoted name from a CSV file would be cut
// at its commas without anyone noticing.
fn checked_name(name: [u8]) -> Str {
  text = name.utf8() else fail BadName.not_utf8
  if text.chars.any(is_control) { fail BadName.control }
  if text.starts_with("\"") { fail BadName.quoted }
  text
}

fn is_control(c: Char) -> Bool { Int(c) is 0..=0x1f | 0x7f..=0x9f }
