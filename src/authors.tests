// What samples.tests and store_samples.tests share: random choices, and making a trace of lines.

pub trait Author {
  below(edit self, n: Int) -> Int  // This is a random number from 0 to n - 1.
  line(edit self) -> Text
  stopper(edit self) -> Text  // This is a line that's likely to stop the replay.
}

pub fn Author.one_in(edit self, n: Int) -> Bool { @below(n) == 0 }
pub fn Author.pick<T: Copy>(edit self, choices: [T]) -> T { choices[@below(choices.size)] }

// About one trace in `stop_one_in` has a stopper, and one in `cut_one_in` has lost its last LF.
pub fn Author.write_trace(edit self, lines: Size, stop_one_in: Int, cut_one_in: Int) -> Text {
  var out = ""
  for _ in 0..lines {
    out.add(if @one_in(stop_one_in * lines) { @stopper() } else { @line() })
    out.add(if @one_in(20) { @pick(["\r\n", " \n", " # x\n", "\n\n"]) } else { "\n" })
  }

  if @one_in(cut_one_in) { _ = out.pop() }
  out
}
