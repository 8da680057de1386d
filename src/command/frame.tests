// Builds the whole result that's expected of a check from the few things that vary, so that a test
// can compare every byte and still show only what it's about.
import server/scenarios { CommandResult }
import ../plain_text { counted, what_can_escape, what_stores_hide }

// These are the controller's addresses in most tests of stores.
pub const pool = "0x1000-0x1fff"

// What a report says above its faults.
pub data Frame {
  allocations: Int = 0,
  writes: Int = 0,
  frees: Int = 0,
  heap: Int = 0,
  red_zone: Int = 32,
  quarantine: Int = 8 << 20,
  addresses: Text? = none,  // This is FIRST-LAST, in hexadecimal.
  outside: Int = 0,
}

pub fn Frame.clean(self) -> CommandResult {
  CommandResult { exit_code: 0, stdout: @around("No faults found.") }
}

pub fn Frame.faulty(self, faults: Str) -> CommandResult {
  CommandResult { exit_code: 1, stdout: @around(faults) }
}

pub fn Frame.stopped(
  self,
  reason: Str,
  faults: Str = "No faults found before the stop.",
) -> CommandResult {
  CommandResult {
    exit_code: 2,
    stdout: "INCOMPLETE: the replay stopped before the end.\n{@around(faults)}",
    stderr: "liftheap: {reason}\n",
  }
}

fn Frame.around(self, faults: Str) -> Text {
  overview = "Replayed {counted(@allocations + @writes + @frees, "event")}: "
    + "{counted(@allocations, "allocation")}, {counted(@writes, "write")} and "
    + "{counted(@frees, "free")}.\nHeap {@heap} bytes, shadow map {@heap / 16} bytes, "
    + "red zones {@red_zone} bytes, quarantine {@quarantine.with_commas()} bytes.\n"
  range = @addresses else return "{overview}\n{faults}\n\n{what_can_escape}"

  "{overview}Addresses {range.replace("-", " to ")}, with {counted(@outside, "store")} "
    + "outside them.\n\n{faults}\n\n{what_can_escape}\n{what_stores_hide}"
}
