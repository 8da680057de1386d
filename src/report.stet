// Puts the outcome of a check into words.
import ./checker { Outcome }
import ./faults { Fault, SiteId }
import ./heap { Place }
import ./sites { Sites }
import ./tally { Kind, KindFaults, Tally }

const incomplete = "INCOMPLETE: the replay stopped before the end.\n"

const what_can_escape = """
  What can escape: a write that leaps into another live block, or that arrives after its block's
  memory was reused, need not touch a red zone or a quarantined block. It's listed as "escaped" if
  the trace gives the id of the block that it was meant for. If the trace gives the other block's
  id, or the id itself was reused, it can't be seen. So a clean report doesn't rule these out.

  """

const what_stores_hide = """
  A store that lies wholly inside a live block passes, whichever block it was meant for. The block
  that's blamed for any other store is a guess from its address.

  """

// The sites with the most faults come first, and ties go by their first fault.
pub fn text(outcome: Outcome) -> Text {
  tally = outcome.faults
  var out: Text = if outcome.stop is none { "" } else { incomplete }
  out.add("{overview(outcome)}{addresses_line(outcome)}\n")
  out.add("{verdict(tally, has_stopped: outcome.stop is not none)}\n\n")
  for site in tally.by_site.keys().sorted_by(site => -tally.by_site[site].count) {
    faults = tally.by_site[site]
    out.add("{site_name(outcome.sites, site)}: {faults.count.with_noun("fault")}\n")
    for kind, own in faults.by_kind { add_kind(edit out, outcome.sites, kind, own) }
    out.add("\n")
  }

  if tally.strays > 0 { add_strays(edit out, tally) }
  out + what_can_escape + if outcome.addresses is none { "" } else { "\n{what_stores_hide}" }
}

fn overview(outcome: Outcome) -> Text {
  counts = outcome.counts
  events = counts.events()
  settings = outcome.settings
  "Replayed {events.with_noun("event")}: {counts.allocations.with_noun("allocation")}, "
    + "{counts.writes.with_noun("write")} and {counts.frees.with_noun("free")}.\n"
    + "Heap {bytes(outcome.arena_size)}, shadow map {bytes(outcome.shadow_size)}, "
    + "red zones {bytes(settings.red_zone)}, quarantine {bytes(settings.quarantine_budget)}.\n"
}

fn addresses_line(outcome: Outcome) -> Text {
  range = outcome.addresses else return ""
  "Addresses 0x{range.first.hex(1)} to 0x{range.last.hex(1)}, "
    + "with {outcome.counts.stores_outside.with_noun("store")} outside them.\n"
}

fn verdict(tally: Tally, has_stopped: Bool) -> Text {
  strays = tally.strays.with_noun("stray write")
  if tally.at_sites == 0 {
    if tally.strays > 0 { return "{strays}." }
    return if has_stopped { "No faults found before the stop." } else { "No faults found." }
  }

  at_sites =
    "{tally.at_sites.with_noun("fault")} at {tally.by_site.size.with_noun("allocation site")}"
  found = if tally.strays == 0 { "{at_sites}." } else { "{at_sites}, and {strays}." }
  if tally.escaped == 0 {
    found
  } else {
    "{found} {tally.escaped.with_commas()} escaped the shadow map."
  }
}

fn add_kind(edit out: Text, sites: Sites, kind: Kind, faults: KindFaults) {
  note = if kind.has_escaped { ", escaped" } else { "" }
  out.add("  {faults.count.with_noun(kind.mistake.title)}{note}\n")
  for fault in faults.examples {
    out.add("    line {fault.line}: {what_happened(sites, fault)}\n")
    out.add("      {history(fault)}\n")
  }

  add_hidden(edit out, faults.count, faults.examples.size)
}

fn add_strays(edit out: Text, tally: Tally) {
  out.add(
    "Near no block: {tally.strays.with_noun("fault")}\n  {tally.strays.with_noun("stray write")}\n"
  )
  for store in tally.stray_examples {
    out.add("    line {store.line}: {wrote(store.length)} at 0x{store.address.hex(1)}\n")
  }

  add_hidden(edit out, tally.strays, tally.stray_examples.size)
  out.add("\n")
}

fn add_hidden(edit out: Text, count: Size, shown: Size) {
  if 0 < shown < count { out.add("    and {(count - shown).with_commas()} more\n") }
}

fn what_happened(sites: Sites, fault: Fault) -> Text {
  write = fault.write else return "freed again"
  "{wrote(write.length)} at offset {write.offset}, {landing(sites, write.landed)}"
}

fn wrote(length: u64) -> Text {
  if length == 1 { "wrote 1 byte" } else { "wrote {length} bytes" }
}

fn landing(sites: Sites, place: Place) -> Text {
  match place {
    :live(site) => "into a live block from {site_name(sites, site)}"
    :red_zone(site) => "into the red zone of a block from {site_name(sites, site)}"
    :quarantined(site) => "into a quarantined block from {site_name(sites, site)}"
    :released(site) => "into a freed block from {site_name(sites, site)}, out of quarantine"
    :outside => "outside the heap"
  }
}

fn history(fault: Fault) -> Text {
  block = fault.block
  freed = if block.freed_on is some(line) { " and freed on line {line}" } else { "" }
  "the block of {bytes(block.size)} was allocated on line {block.allocated_on}{freed}"
}

fn bytes(count: Int) -> Text { count.with_noun("byte") }

// A name comes from the trace, so it may hold bytes that aren't UTF-8, or that a terminal would
// obey. Those are spelled out with a space, which no name has, so two sites never print the same.
fn site_name(sites: Sites, site: SiteId) -> Text {
  name = sites.name(site)
  var out = "", at: Size = 0
  while at < name.size {
    if name.decode_char(at) is some((char, size)) and not char.is_unsafe_to_print() {
      out.push_char(char)
      at += size
    } else {
      out.add("<byte {name[at].hex(2)}>")
      at += 1
    }
  }

  out
}
