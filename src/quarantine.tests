type Step = hold(u8) | wait(u8) | reuse(u8)

test "it behaves like a queue that feeds a stack" (steps: List<Step>) {
  var quarantine = Quarantine.new(), held = Deque<Seat>(), vacant = List<Seat>()
  var slots: u32 = 0, now = 0
  for next in steps {
    match next {
      :hold(count) => for _ in 0..count {
        quarantine.hold(3, Seat { slot: slots }, slots)
        held.push_back(Seat { slot: slots })
        slots += 1
      }
      :wait(time) => now += time
      :reuse(count) => for _ in 0..count {
        while held.first() is some(seat) and seat.slot < now {
          vacant.push(seat)
          _ = held.pop_front()
        }

        expect quarantine.reuse(3, now) == vacant.pop() and quarantine.reuse(2, now) is none
      }
    }
  }
}
