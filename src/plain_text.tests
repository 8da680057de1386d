// Reads a line and words a report for the plain checker. It's written from README.md, and shares no
// code with the program, so that comparing the two can show a slip in its parser or its report.
import system

pub type Event =
  | blank
  | alloc(id: i128, size: i128, site: List<u8>)
  | write(id: i128, offset: i128, length: i128)
  | store(address: i128, length: i128)
  | free(id: i128)
  | malformed(reason: Text)

pub fn read(line: [u8], has_addresses: Bool = false) -> Event {
  all = line
    .replace("\t", " ")
    .replace("\r", " ")
    .split(' ')
    .map(word => copy word)
    .filter(word => word.size > 0)
  words = all.first_items(all.find_where(word => word[0] == '#') else all.size)
  name = words.first() else return :blank
  if name == "alloc" {
    if words is [_, id, size, site] and number(id) is some(block) and number(size) is some(bytes) {
      return :alloc(block, bytes, site)
    }

    return :malformed("expected alloc ID SIZE SITE")
  }

  if name == "write" {
    if words is [_, id, offset, length]
        and number(id) is some(block)
        and signed(offset) is some(from)
        and number(length) is some(bytes) {
      return :write(block, from, bytes)
    }

    return :malformed("expected write ID OFFSET LENGTH")
  }

  if name == "store" {
    if not has_addresses { return :malformed("a store needs --addresses") }
    if words is [_, address, length]
        and number(address) is some(at)
        and number(length) is some(bytes) {
      return :store(at, bytes)
    }

    return :malformed("expected store ADDRESS LENGTH")
  }

  if name != "free" { return :malformed("expected alloc, write, store or free") }
  if words is [_, id] and number(id) is some(block) {
    :free(block)
  } else {
    :malformed("expected free ID")
  }
}

fn number(word: [u8]) -> i128? {
  (radix, digits) = if word.starts_with("0x") { (16, word[2..]) } else { (10, word[..]) }
  if digits.is_empty() { return none }

  var value: i128 = 0
  for byte in digits {
    value = value * radix + try "0123456789abcdef".bytes[..radix].find(byte.lower_ascii())
    if value > u64.max_value() { return none }
  }

  value
}

fn signed(word: [u8]) -> i128? {
  value = if word[0] == '-' { -(try number(word[1..])) } else { try number(word) }
  if Int.min_value() <= value <= Int.max_value() { value } else { none }
}

// `details` are the two lines that show it as an example.
pub data Finding { site: List<u8>, kind: Text, has_escaped: Bool, details: Text }

pub fn printable(site: [u8]) -> Text {
  var out = ""
  for char in system.decode_file_name(site).chars {
    if char.is_unsafe_to_print() {
      bytes = system.encode_file_name("{char}") else panic("it was decoded from bytes")
      for byte in bytes { out.add("<byte {byte.hex(2)}>") }
    } else {
      out.add("{char}")
    }
  }

  out
}

// Turns a report into the one for --short-sites, given the sites that were replayed.
pub fn with_short_sites(report: Str, sites: [List<u8>]) -> Text {
  names = sites.map(site => printable(site).into_bytes())
  report.split('\n')
    .map(line => {
      (before, name, after) = around_name(line) else return copy line
      "{before}{short_name(name, names).utf8_lossy()}{after}"
    })
    .join("\n")
}

// Cuts a line that names a site into what's before the name, the name, and what's after it.
fn around_name(line: Str) -> (Str, Str, Str)? {
  if line.cut_text("block from ") is (_, some(rest)) {
    name = rest.trim_suffix(", out of quarantine")
    return (line[..line.size - rest.size], name, rest[name.size..])
  }

  (name, some(count)) = line.cut_text(": ") else return none
  is_heading = name != "Near no block" and count.trim_suffix("s").ends_with(" fault")
  if is_heading { ("", name, line[name.size..]) } else { none }
}

// The shortest form of a name that isn't a form of any other in `all`, or else the whole name.
pub fn short_name(name: [u8], all: [List<u8>]) -> List<u8> {
  taken = all.filter(other => other != name).flat_map(other => forms_of(other))
  forms_of(name).last_where(form => not taken.has(form)) else copy name
}

// A name, and what's left of it as each folder is dropped.
fn forms_of(name: [u8]) -> List<List<u8>> {
  var forms: List<List<u8>> = [name]
  if name.ends_with("/") or name.ends_with(`\`) { return forms }

  for at, byte in name {
    if `/\`.has(byte) { forms.push(name[at + 1..]) }
  }

  forms
}

pub fn counted(count: Int, noun: Str) -> Text {
  "{count.with_commas()} {noun}{if count == 1 { "" } else { "s" }}"
}

// This is the report from its verdict to the first paragraph on what can escape. `strays` has the
// line that shows each stray write.
pub fn verdict(findings: [Finding], strays: [Text], max_examples: Size, stop: Text?) -> Text {
  var sites = List<List<u8>>()
  for finding in findings { sites.push_unique(finding.site) }
  sites.sort_by(site => -findings.count(finding => finding.site == site))

  stray_writes = counted(strays.size, "stray write")
  var out = if findings.is_empty() and strays.is_empty() {
    "No faults found{if stop is none { "" } else { " before the stop" }}."
  } else if findings.is_empty() {
    "{stray_writes}."
  } else {
    "{counted(findings.size, "fault")} at {counted(sites.size, "allocation site")}"
      + if strays.is_empty() { "." } else { ", and {stray_writes}." }
  }

  escaped = findings.count(finding => finding.has_escaped)
  if escaped > 0 { out.add(" {escaped.with_commas()} escaped the shadow map.") }
  out.add("\n\n")
  for site in sites {
    own = findings.filter(finding => finding.site == site)
    out.add("{printable(site)}: {counted(own.size, "fault")}\n{by_kind(own, max_examples)}\n")
  }

  if not strays.is_empty() {
    out.add("Near no block: {counted(strays.size, "fault")}\n  {stray_writes}\n")
    out.add("{examples(strays, max_examples)}\n")
  }

  out + what_can_escape
}

fn by_kind(findings: [Finding], max_examples: Size) -> Text {
  var kinds = List<(Text, Bool)>(), out = ""
  for finding in findings { kinds.push_unique((finding.kind, finding.has_escaped)) }
  for (kind, has_escaped) in kinds {
    own = findings.filter(finding => finding.kind == kind and finding.has_escaped == has_escaped)
    out.add("  {counted(own.size, kind)}{if has_escaped { ", escaped" } else { "" }}\n")
    out.add(examples(own.map(finding => finding.details), max_examples))
  }

  out
}

fn examples(all: [Text], max_examples: Size) -> Text {
  var out = all.first_items(max_examples).join("")
  if 0 < max_examples < all.size {
    out.add("    and {(all.size - max_examples).with_commas()} more\n")
  }

  out
}

pub const what_can_escape = """
  What can escape: a write that leaps into another live block, or that arrives after its block's
  memory was reused, need not touch a red zone or a quarantined block. It's listed as "escaped" if
  the trace gives the id of the block that it was meant for. If the trace gives the other block's
  id, or the id itself was reused, it can't be seen. So a clean report doesn't rule these out.

  """

pub const what_stores_hide = """
  A store that lies wholly inside a live block passes, whichever block it was meant for. The block
  that's blamed for any other store is a guess from its address.

  """
