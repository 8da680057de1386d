// Counts faults by allocation site and by kind, and keeps the first few of each as examples.
import ./faults { Fault, Mistake, SiteId, is_replayed }
import ./heap { Place }
import ./locator { MissedStore, count_before }

pub data Kind { mistake: Mistake, has_escaped: Bool }
pub data KindFaults { count: Size = 0, examples: List<Fault> = [] }
pub data SiteFaults { count: Size = 0, by_kind: Map<Kind, KindFaults> = Map() }

pub type Tally {
  max_examples: Size,  // This is for each kind of fault at each site.
  pub readonly at_sites: Size = 0,
  pub readonly escaped: Size = 0,
  pub readonly by_site: Map<SiteId, SiteFaults> = Map(),
  pub readonly all: ProofOnly<List<Fault>> = proof_only([]),

  // A stray write is a fault too, but it has no site, so it isn't among those above.
  pub readonly strays: Size = 0,
  pub readonly stray_examples: List<MissedStore> = [],
}
  // Each fault is counted once in all, once under its block's site, and once under its kind there.
  claim @at_sites == @all.size and @escaped == @all.count(fault => fault.has_escaped())
  claim every site: SiteId {
    count = @all.count(fault => fault.block.site == site)
    if @by_site.get(site) is some(faults) {
      faults.count == count and count > 0
    } else {
      count == 0
    }
  }
  // The examples are the first faults of their site and kind.
  claim every site: SiteId {
    every kind: Kind {
      faults = faults_of(@all, site, kind)
      if @by_site.get(site) is some(own) and own.by_kind.get(kind) is some(tally) {
        tally.count == faults.size
          and tally.count > 0
          and tally.examples == faults[..min(faults.size, @max_examples)]
      } else {
        faults.size == 0
      }
    }
  }

spec fn faults_of(all: [Fault], site: SiteId, kind: Kind) -> [Fault] {
  all.filter(
    fault => fault.block.site == site
      and fault.mistake == kind.mistake
      and fault.has_escaped() == kind.has_escaped
  )
}

pub fn Tally.new(max_examples: Size) -> Tally {
  claim result.all == []

  Tally { max_examples }
}

pub fn Tally.add(edit self, fault: Fault) {
  claim @all == old @all + [fault]

  @all = proof_only(@all + [fault])
  kind = Kind { mistake: fault.mistake, has_escaped: fault.has_escaped() }
  @at_sites += 1
  if kind.has_escaped { @escaped += 1 }

  edit site = @by_site.get_or_insert_by(fault.block.site, () => SiteFaults {})
  site.count += 1
  edit tally = site.by_kind.get_or_insert_by(kind, () => KindFaults {})
  tally.count += 1
  if tally.examples.size < @max_examples { tally.examples.push(fault) }
}

// Adds the stray writes among these stores, up to the line where the replay stopped.
pub fn Tally.add_strays(edit self, stores: [MissedStore], stop: Size?) {
  claim @strays == old @strays + count_before(stores, :stray, stop)

  for store in stores {
    if store.miss is :stray and is_replayed(store.line, stop) {
      @strays += 1
      if @stray_examples.size < @max_examples { @stray_examples.push(store) }
    }
  }
}

pub fn Tally.total(self) -> Int { @at_sites + @strays }

// These have a fault, or allocated the block that an example landed on.
pub fn Tally.named_sites(self) -> Set<SiteId> {
  var named = Set.of(@by_site.keys())
  for _, faults in @by_site {
    for _, tally in faults.by_kind {
      named.extend(tally.examples.filter_map(fault => site_at(try fault.write?.landed)))
    }
  }

  named
}

fn site_at(place: Place) -> SiteId? {
  match place {
    :live(site) | :red_zone(site) | :quarantined(site) | :released(site) => site
    :outside => none
  }
}
