// What the routes that send a list in pages have in common.
import json { Json }

pub type PageSize = Int where 1 <= it <= 1_000

// `next` is the `from` parameter for the following page, and is null on the last one.
pub data Listing<Item: Owned> { items: List<Item>, next: Text? }
pub Listing<Item: Json + Owned> is Json { writes_null = true }
