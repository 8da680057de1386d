// Checks a trace a piece at a time.
part proofs/checker

import ./heap
import ./addresses { AddressRange }
import ./arena { Arena, Changes, byte_after, poison }
import ./counts { Counts }
import ./faults { Fault, Stop }
import ./ledger { Ledger }
import ./locator { Leftovers, Locator, count_before }
import ./meaning {
  Line, are_the_faults, block_used, is_cut_short, is_fault, is_impossible, is_reason, is_true,
  keeps_names, line_of, past_is_fixed,
}
import ./replay { Replay, are_faults_for, is_end }
import ./scanner { Batch, Scanner }
import ./script { Script }
import ./sites { Sites }
import ./tally { Tally }

// What a check is asked to do, however its trace is read.
pub data Setup { settings: heap.Settings, max_examples: Size, addresses: AddressRange? = none }

// A crash often cuts a trace's last line short, so the faults before a stop are reported.
pub data Outcome {
  settings: heap.Settings,
  addresses: AddressRange?,
  counts: Counts,
  arena_size: Size,
  shadow_size: Size,
  sites: Sites,
  faults: Tally,
  stop: Text?,
}

// After it's scanned, a piece goes through these in turn. Each has to get the pieces in order.
pub type Stage = resolve | replay | change_bytes

// What each stage has made of a piece.
pub type Parcel {
  batch: Batch = Batch {},
  leftovers: Leftovers = Leftovers {},
  events: Script = Script {},
  changes: Changes = Changes.new(),
}
  claim @batch.is_sound() and @events.is_sound()

pub fn Parcel.new() -> Parcel { Parcel {} }

pub type Checker {
  scanner: Scanner,
  locator: Locator?,  // There's one only with --addresses.
  ledger: Ledger,
  replay: Replay,
  arena: Arena = Arena.new(),
  counts: Counts = Counts {},
  sites: Sites = Sites.new(),
  faults: Tally,
  stop: Stop? = none,
  found: List<Fault> = [],  // This is scratch space for one piece.
}
  claim @ledger.is_sound() and @replay.is_sound()

pub fn Checker.new(setup: Setup) -> Checker {
  claim result.is_up_to_date()

  Checker {
    scanner: Scanner.new(allows_stores: setup.addresses is not none),
    locator: setup.addresses.map(range => Locator.new(range, setup.settings.red_zone)),
    ledger: Ledger.new(),
    replay: Replay.new(setup.settings),
    faults: Tally.new(setup.max_examples),
  }
}

// Takes a piece's whole lines through every stage. Returns false if the piece stops the replay.
pub fn Checker.add(edit self, text: [u8], edit scratch: Parcel) -> Bool {
  proved require @is_up_to_date()
  claim result == (@stop is none) and (not result or @is_up_to_date())
  claim @ledger.trace == old @ledger.trace + scratch.batch.lines

  // The report has each fault up to where the replay stopped, once, and has nothing else.
  claim are_the_faults(@faults.all, @ledger.trace, @ledger.sites, 1, @replay.line)

  // The replay never goes past an impossible line, such as one with an unknown id. It stops only
  // there, at a line that can't be read, or at an allocation that the heap or the locator refuses.
  claim every line in 1..@replay.line { not is_impossible(@ledger.trace, line) }
  claim if @stop is some(stop) {
    stop.line == @replay.line
      and (stop == scratch.leftovers.stop or match stop.problem {
        :malformed(why) => stop.line == @ledger.trace.size + 1 and scratch.batch.malformed == why
        :heap_full => line_of(@ledger.trace, stop.line) is :alloc(_, _, _)
        else => is_reason(stop.problem, @ledger.trace, stop.line)
      })
  } else {
    scratch.batch.malformed is none and scratch.leftovers.stop is none
  }

  // With --addresses, the lines above have the writes that the stores stand for. Each stray write
  // up to where the replay stopped is counted once.
  claim (@locator is none) == (old @locator is none)
    and if @locator is some(locator) {
      locator.trace == @ledger.trace
        and locator.has_located(scratch.leftovers, (old @ledger.trace).size + 1)
    } else {
      scratch.leftovers.stores.size == 0 and scratch.leftovers.stop is none
    }

  claim @faults.strays
    == old @faults.strays + count_before(scratch.leftovers.stores, :stray, @stop?.line)

  // A line that was cut short never passes for a whole one.
  claim if is_cut_short(text) { @stop is not none }

  // The heap and the records never disagree, and freed blocks and red zones are poison.
  claim @replay.is_in_step and @has_poison()

  @scan(text, edit scratch)
  @resolve(edit scratch)
  @play(edit scratch)
  @arena.apply(scratch.changes)
  proof report_grows(old self, self, scratch.batch, scratch.events)
  @stop is none
}

pub fn Checker.scan(edit self, text: [u8], edit parcel: Parcel) {
  @scanner.scan(text, edit parcel.batch)
}

// Returns false if no piece may follow this one, which still has to go through the later stages.
pub fn Checker.run(edit self, stage: Stage, edit parcel: Parcel) -> Bool {
  // No report shows the heap's bytes, so nothing else would notice if this stage were left out.
  claim if stage is :change_bytes {
    every address: Int {
      @arena.byte(address)
        == byte_after(parcel.changes, parcel.changes.marks, address, (old @arena).byte(address))
    }
  }

  match stage {
    :resolve => {
      @resolve(edit parcel)
      parcel.events.problem is none and parcel.leftovers.stop is none
    }
    :replay => {
      @play(edit parcel)
      @stop is none
    }
    :change_bytes => {
      @arena.apply(parcel.changes)
      true
    }
  }
}

inline fn Checker.resolve(edit self, edit parcel: Parcel) {
  if edit @locator is some(locator) {
    locator.locate(edit parcel.batch, edit parcel.leftovers)
  } else {
    parcel.leftovers = Leftovers {}
  }

  @ledger.resolve(parcel.batch, edit parcel.events)
}

inline fn Checker.play(edit self, edit parcel: Parcel) {
  claim @faults.all == old @faults.all + @found

  @stop = @replay.play(parcel.events, edit parcel.changes, edit @found) else parcel.leftovers.stop
  for fault in @found { @faults.add(fault) }
  @faults.add_strays(parcel.leftovers.stores, @stop?.line)
  @counts.add(parcel.batch, parcel.leftovers.stores, parcel.events.first_line, @stop?.line)
  @sites.add(parcel.batch, parcel.events, @stop?.line)
}

pub fn Checker.finish(take self) -> Outcome {
  Outcome {
    counts: @counts,
    addresses: @locator?.map.range,
    settings: @replay.heap.settings,
    arena_size: @replay.heap.arena_size(),
    shadow_size: @replay.heap.shadow_size(),
    sites: @sites,
    faults: @faults,
    stop: @stop.map(stop => stop.message()),
  }
}

// Whether every line so far has been through every stage, and none has stopped the replay.
pub spec fn Checker.is_up_to_date(self) -> Bool {
  (trace, end) = (@ledger.trace, @ledger.trace.size + 1)
  @stop is none
    and not @ledger.has_stopped
    and (@locator is none or @locator?.trace == trace)
    and @replay.line == end
    and @replay.is_in_step
    and @has_poison()
    and @replay.leaves_live(@ledger.records(), end)
    and are_the_faults(@faults.all, trace, @ledger.sites, 1, end)
    and every line in 1..end { not is_impossible(trace, line) }
}

// Whether every byte that isn't writable is poison.
pub spec fn Checker.has_poison(self) -> Bool {
  every address: Int {
    @replay.heap.allows(address) or @arena.byte(address) == poison
  }
}
