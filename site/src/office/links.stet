// Addresses that several screens link to.
import ../../../share/building { Flat }

// The office's record of a flat.
pub fn flat_link(flat: Flat) -> Href { "/blocks/{flat.block_id}/{flat.floor}/{flat.name}" }
