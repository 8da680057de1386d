// Shows that a piece's faults carry on from those before it.
part of checker

proof fn report_grows(was: Checker, now: Checker, batch: Batch, events: Script) {
  spec (trace, sites, first) = (now.ledger.trace, now.ledger.sites, was.ledger.trace.size + 1)

  require was.is_up_to_date()
    and was.ledger.trace.is_prefix_of(trace)
    and keeps_names(sites, was.ledger.sites)
  require events.first_line == first
    and events.is_sound()
    and events.stops_rightly(trace, batch.malformed)
  require events.has_right_suspects(trace, sites) and events.has_right_events(trace, sites)
  require (is_end(now.stop, events, now.replay.line) or is_end(none, events, now.replay.line))
    and are_faults_for(now.found, events.suspects, first, now.replay.line)
  require now.faults.all == was.faults.all + now.found

  claim are_the_faults(now.faults.all, trace, sites, 1, now.replay.line)
  claim every line in 1..now.replay.line { not is_impossible(trace, line) }
  claim now.replay.line == first + events.end or line_of(trace, now.replay.line) is :alloc(_, _, _)

  prove now.replay.line == first + events.end or line_of(trace, now.replay.line) is :alloc(_, _, _)

  prove every line in 1..first { is_same_at(was.ledger.trace, trace, line) } by {
    line_is_fixed(was.ledger.trace, trace, line)
  }

  prove every fault in was.faults.all { is_true(fault, trace, sites) }
  prove every fault in now.found { is_true(fault, trace, sites) }
  prove every row in 0..now.replay.line - first {
    not is_fault(trace, first + row) or any fault in now.found { fault.line == first + row }
  }
}

spec fn is_same_at(trace: [Line], longer: [Line], line: Int) -> Bool {
  line_of(longer, line) == line_of(trace, line)
    and block_used(longer, line) == block_used(trace, line)
    and is_fault(longer, line) == is_fault(trace, line)
    and is_impossible(longer, line) == is_impossible(trace, line)
}

proof fn line_is_fixed(trace: [Line], longer: [Line], line: Int) {
  require trace.is_prefix_of(longer) and 1 <= line <= trace.size
  claim is_same_at(trace, longer, line)

  match line_of(trace, line) {
    :alloc(id, _, _) | :write(id, _, _) | :free(id) => past_is_fixed(trace, longer, line, id)
    :blank | :store(_, _) => {}
  }
}
