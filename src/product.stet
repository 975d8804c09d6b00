// A product as the later passes and the output see it, once the first pass has counted it.

// A frequent product's position among them all, in order of name.
pub type Place = u32

// It comes after every real place.
pub const no_place: Place = 0xffff_ffff

// All that a line of output needs to know about a product, in one place. `count` is how many
// baskets have it, and `standing` is its order by falling count, and then by name.
pub data Product { count: Size, name_start: Size, name_size: u32, standing: u32 = 0 }
