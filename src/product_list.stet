// The products that may be suggested. Each line of their file has one, and perhaps its category.
import io
import ./line_rules { BadLine, Problem, checked_name, has_stray_return, unpadded }

// Categories are numbered apart from products, so one may have a product's name.
pub type CategoryId = Size

pub data Listing { category: CategoryId? = none }

// It's no part of the catalog, so it can't affect what the passes count.
pub type ProductList {
  pub readonly listings: Map<List<u8>, Listing> = Map(),  // By the product's name.
  categories: Map<Text, CategoryId> = Map(),
}

// The file has no names, as when its export has failed.
pub type EmptyList {}

pub fn ProductList.new() -> ProductList { ProductList {} }

pub fn ProductList.read(path: Path, separator: u8) -> ProductList {
  // No run goes ahead with nothing that it may suggest.
  claim if succeeds { result.listings.size > 0 }

  var list = ProductList.new(), number = 0
  io.reader(path).each_line(line => {
    number += 1
    list.add_line(line, separator) catch problem { fail BadLine { input: :list, number, problem } }
  })

  if list.listings.is_empty() { fail EmptyList {} }
  list
}

pub fn ProductList.add_line(edit self, line: [u8], separator: u8) {
  var names = List<Text>()
  for field in line.split(separator) {
    (start, end) = unpadded(field, 0, field.size)
    if start == end { continue }
    if names.size == 2 { fail Problem.too_many_names }
    names.push(checked_name(field[start..end]))
  }

  if has_stray_return(line, separator) { fail Problem.stray_return }
  product = names.first() else return
  var listing = Listing {}
  if names.get(1) is some(category) {
    listing.category = @categories.get_or_insert(category, @categories.size)
  }

  if @listings.get_or_insert(product.bytes, listing) != listing { fail Problem.other_category }
}
