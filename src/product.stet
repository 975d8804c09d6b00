// A product as the later passes and the output see it, once the first pass has counted it.

// A frequent product's position among them all, in order of name.
pub type Place = u32

// It comes after every real place.
pub const no_place: Place = 0xffff_ffff

// All that a line of output needs to know about a product, in one place. `count` is how many
// baskets have it, and `standing` is its order by falling count, and then by name.
pub data Product { count: Size, name_start: Size, name_size: u32, standing: u32 = 0 }

// `names` is the catalog's text of every name.
pub inline fn Product.name(self, names: [u8]) -> [u8] {
  names[@name_start..@name_start + @name_size]
}

// Returns the text from the name's start on, and the name's size, for copying it in whole words.
pub inline fn Product.name_onward(self, names: [u8]) -> ([u8], Size) {
  (names[@name_start..], Size(@name_size))
}
