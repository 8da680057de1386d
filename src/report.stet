// Groups faults by allocation site, and words the report.
import ./addresses { AddressRange }
import ./counts { Counts }
import ./heap { Place, Settings }
import ./faults { Fault, Mistake, SiteId, is_replayed }
import ./locator { MissedStore, count_before }
import ./sites { Sites }

const what_can_escape = """
  What can escape: a write that leaps into another live block, or that arrives after its block's
  memory was reused, need not touch a red zone or a quarantined block. It's listed as "escaped" if
  the trace gives the id of the block that it was meant for. If the trace gives the other block's
  id, or the id itself was reused, it can't be seen. So a clean report doesn't rule these out.

  """

const what_stores_hide = """
  A store that lies wholly inside a live block passes, whichever block it was meant for. The block
  that's blamed for any other store is a guess from its address.

  """

// What was replayed.
pub data Summary {
  counts: Counts,
  addresses: AddressRange?,
  settings: Settings,
  arena_size: Size,
  shadow_size: Size,
  sites: Sites,
}

type Kind { mistake: Mistake, has_escaped: Bool }
type Tally { count: Size = 0, examples: List<Fault> = [] }
type SiteFaults { count: Size = 0, by_kind: Map<Kind, Tally> = Map() }

pub type Report {
  max_examples: Size,  // This is for each kind of fault at each site.
  pub readonly at_sites: Size = 0,
  escaped: Size = 0,
  by_site: Map<SiteId, SiteFaults> = Map(),
  pub readonly all: ProofOnly<List<Fault>> = proof_only([]),

  // A stray write is a fault too, but it has no site, so it isn't among those above.
  pub readonly strays: Size = 0,
  stray_examples: List<MissedStore> = [],
}
  // Each fault is counted once in all, once under its block's site, and once under its kind there.
  claim @at_sites == @all.size and @escaped == @all.count(fault => fault.has_escaped())
  claim every site: SiteId {
    count = @all.count(fault => fault.block.site == site)
    if @by_site.get(site) is some(faults) {
      faults.count == count and count > 0
    } else {
      count == 0
    }
  }
  // The examples are the first faults of their site and kind.
  claim every site: SiteId {
    every kind: Kind {
      faults = faults_of(@all, site, kind)
      if @by_site.get(site) is some(own) and own.by_kind.get(kind) is some(tally) {
        tally.count == faults.size
          and tally.count > 0
          and tally.examples == faults[..min(faults.size, @max_examples)]
      } else {
        faults.size == 0
      }
    }
  }

spec fn faults_of(all: [Fault], site: SiteId, kind: Kind) -> [Fault] {
  all.filter(
    fault => fault.block.site == site
      and fault.mistake == kind.mistake
      and fault.has_escaped() == kind.has_escaped
  )
}

pub fn Report.new(max_examples: Size) -> Report {
  claim result.all == []

  Report { max_examples }
}

pub fn Report.add(edit self, fault: Fault) {
  claim @all == old @all + [fault]

  @all = proof_only(@all + [fault])
  kind = Kind { mistake: fault.mistake, has_escaped: fault.has_escaped() }
  @at_sites += 1
  if kind.has_escaped { @escaped += 1 }

  edit site = @by_site.get_or_insert_by(fault.block.site, () => SiteFaults {})
  site.count += 1
  edit tally = site.by_kind.get_or_insert_by(kind, () => Tally {})
  tally.count += 1
  if tally.examples.size < @max_examples { tally.examples.push(fault) }
}

// Adds the stray writes among these stores, up to the line where the replay stopped.
pub fn Report.add_strays(edit self, stores: [MissedStore], stop: Size?) {
  claim @strays == old @strays + count_before(stores, :stray, stop)

  for store in stores {
    if store.miss is :stray and is_replayed(store.line, stop) {
      @strays += 1
      if @stray_examples.size < @max_examples { @stray_examples.push(store) }
    }
  }
}

pub fn Report.total(self) -> Int { @at_sites + @strays }

// These have a heading, or own the block that an example landed on.
pub fn Report.named_sites(self) -> Set<SiteId> {
  var named = Set.of(@by_site.keys())
  for _, faults in @by_site {
    for _, tally in faults.by_kind {
      named.extend(tally.examples.filter_map(fault => owner(try fault.write?.landed)))
    }
  }

  named
}

fn owner(place: Place) -> SiteId? {
  match place {
    :live(site) | :red_zone(site) | :quarantined(site) | :released(site) => site
    :outside => none
  }
}

// The sites with the most faults come first, and ties go by their first fault.
pub fn Report.text(self, summary: Summary, has_stopped: Bool) -> Text {
  var out = "{overview(summary)}{@addresses_line(summary)}\n{@verdict(has_stopped)}\n\n"
  for site in @by_site.keys().sorted_by(site => -@by_site[site].count) {
    faults = @by_site[site]
    out.add("{site_name(summary, site)}: {faults.count.with_noun("fault")}\n")
    for kind, tally in faults.by_kind { add_tally(edit out, summary, kind, tally) }
    out.add("\n")
  }

  if @strays > 0 { @show_strays(edit out) }
  out + what_can_escape + if summary.addresses is none { "" } else { "\n{what_stores_hide}" }
}

fn overview(summary: Summary) -> Text {
  counts = summary.counts
  events = counts.events()
  settings = summary.settings
  "Replayed {events.with_noun("event")}: {counts.allocations.with_noun("allocation")}, "
    + "{counts.writes.with_noun("write")} and {counts.frees.with_noun("free")}.\n"
    + "Heap {bytes(summary.arena_size)}, shadow map {bytes(summary.shadow_size)}, "
    + "red zones {bytes(settings.red_zone)}, quarantine {bytes(settings.quarantine_budget)}.\n"
}

fn Report.addresses_line(self, summary: Summary) -> Text {
  range = summary.addresses else return ""
  "Addresses 0x{range.first.hex(1)} to 0x{range.last.hex(1)}, "
    + "with {summary.counts.stores_outside.with_noun("store")} outside them.\n"
}

fn Report.verdict(self, has_stopped: Bool) -> Text {
  strays = @strays.with_noun("stray write")
  if @at_sites == 0 {
    if @strays > 0 { return "{strays}." }
    return if has_stopped { "No faults found before the stop." } else { "No faults found." }
  }

  at_sites = "{@at_sites.with_noun("fault")} at {@by_site.size.with_noun("allocation site")}"
  found = if @strays == 0 { "{at_sites}." } else { "{at_sites}, and {strays}." }
  if @escaped == 0 { found } else { "{found} {@escaped.with_commas()} escaped the shadow map." }
}

fn add_tally(edit out: Text, summary: Summary, kind: Kind, tally: Tally) {
  note = if kind.has_escaped { ", escaped" } else { "" }
  out.add("  {tally.count.with_noun(kind.mistake.title)}{note}\n")
  for fault in tally.examples {
    out.add("    line {fault.line}: {what_happened(summary, fault)}\n")
    out.add("      {history(fault)}\n")
  }

  add_hidden(edit out, tally.count, tally.examples.size)
}

fn Report.show_strays(self, edit out: Text) {
  out.add("Near no block: {@strays.with_noun("fault")}\n  {@strays.with_noun("stray write")}\n")
  for store in @stray_examples {
    out.add("    line {store.line}: {wrote(store.length)} at 0x{store.address.hex(1)}\n")
  }

  add_hidden(edit out, @strays, @stray_examples.size)
  out.add("\n")
}

fn add_hidden(edit out: Text, count: Size, shown: Size) {
  if 0 < shown < count { out.add("    and {(count - shown).with_commas()} more\n") }
}

fn what_happened(summary: Summary, fault: Fault) -> Text {
  write = fault.write else return "freed again"
  "{wrote(write.length)} at offset {write.offset}, {landing(summary, write.landed)}"
}

fn wrote(length: u64) -> Text {
  if length == 1 { "wrote 1 byte" } else { "wrote {length} bytes" }
}

fn landing(summary: Summary, place: Place) -> Text {
  match place {
    :live(site) => "into a live block from {site_name(summary, site)}"
    :red_zone(site) => "into the red zone of a block from {site_name(summary, site)}"
    :quarantined(site) => "into a quarantined block from {site_name(summary, site)}"
    :released(site) => "into a freed block from {site_name(summary, site)}, out of quarantine"
    :outside => "outside the heap"
  }
}

fn history(fault: Fault) -> Text {
  block = fault.block
  freed = if block.freed_on is some(line) { " and freed on line {line}" } else { "" }
  "the block of {bytes(block.size)} was allocated on line {block.allocated_on}{freed}"
}

fn bytes(count: Int) -> Text { count.with_noun("byte") }

// A name comes from the trace, so it may hold bytes that aren't UTF-8, or that a terminal would
// obey. Those are spelled out with a space, which no name has, so two sites never print the same.
fn site_name(summary: Summary, site: SiteId) -> Text {
  name = summary.sites.name(site)
  var out = "", at: Size = 0
  while at < name.size {
    if name.decode_char(at) is some((char, size)) and not char.is_unsafe_to_print() {
      out.push_char(char)
      at += size
    } else {
      out.add("<byte {name[at].hex(2)}>")
      at += 1
    }
  }

  out
}
