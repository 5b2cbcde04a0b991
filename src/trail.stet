// Where an address came from.

// How many links an address is from a starting one. It has nothing to do with its path's folders.
pub type Depth = Int where it >= 0

// The defaults are those of a starting address.
pub data Trail { depth: Depth = 0, found_on: Text? = none } where found_on is not none or depth == 0

// A page whose links are being followed. Those in `paging_shape` are no deeper than it is, so that
// paging through a long list costs nothing.
pub data Referrer { url: Text, depth: Depth, paging_shape: Text? }

// The trail of a link that has this shape, or with no referrer, that of a starting address.
pub fn Trail.new(referrer: Referrer?, shape_id: Str) -> Trail {
  page = referrer else return Trail {}
  Trail {
    depth: page.depth + (if page.paging_shape == shape_id { 0 } else { 1 }),
    found_on: page.url,
  }
}

// Whether an address that's `known` by another trail takes this one. A link at the same depth
// doesn't count, or two pages of a list could each be found on the other.
pub fn Trail.replaces(self, known: Trail) -> Bool {
  @depth < known.depth or (@found_on is none and known.found_on is not none)
}
