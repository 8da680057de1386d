// Keeps the names of the sites whose allocations were replayed.
import ./faults { SiteId, is_replayed }
import ./replay { up_to }
import ./scanner { Batch }
import ./script { Script }
import ./site_names

// The ledger runs ahead of the replay, so it may give a SiteId to a site that's only used at or
// after a stop. Such a site has no name here.
pub type Sites { names: List<List<u8>?> = [] }

pub fn Sites.new() -> Sites { Sites {} }

// Adds a batch's sites, up to the line where the replay stopped. `events` is the batch's script,
// which lists its allocations in the same order.
pub fn Sites.add(edit self, batch: Batch, events: Script, stop: Size?) {
  replayed = up_to(events.allocs, alloc => is_replayed(events.first_line + alloc.row, stop))
  for k, alloc in replayed {
    if alloc.site >= @names.size { @names.grow_to(Int(alloc.site) + 1, none) }
    if @names[alloc.site] is none {
      @names[alloc.site] = batch.sites.key_at(batch.allocs[k].site)
    }
  }
}

pub fn Sites.name(self, site: SiteId) -> [u8] {
  @names[site] else panic("a report only names sites that were replayed")
}

// Shortens the names of the sites that are shown, and keeps them apart from every other's.
pub fn Sites.shorten(edit self, shown: Set<SiteId>) {
  // No site gains or loses a name, and each name is the end of what it was.
  claim @names.size == old @names.size and every site, was in old @names {
    if was is some(whole) {
      @names[site] is some(name) and whole.ends_with(name)
    } else {
      @names[site] is none
    }
  }

  var unshown = List<[u8]>()
  for site, known in @names {
    if known is some(name) and not shown.has(site) { unshown.push(name) }
  }

  short = site_names.shorten(shown.map(site => copy @name(site)), unshown)
  for k, site in shown.keys() { @names[site] = short[k] }
}
