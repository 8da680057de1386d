// What a trace means, said as plainly as it can be. None of this is ever built. The claims of the
// ledger and the checker say that the tuned code agrees with it.
import ./trace { BlockId }

// A line that has been read. A blank one may have a comment.
pub spec type Line =
  | blank
  | alloc(id: BlockId, size: u64, site: List<u8>)
  | write(id: BlockId, offset: Int, length: u64)
  | free(id: BlockId)

// Sites are numbered as they appear.
pub spec fn name_of(sites: Map<List<u8>, ()>, site: Int) -> [u8] {
  if 0 <= site < sites.size { sites.entry_list()[site].key } else { [] }
}
