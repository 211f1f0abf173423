// Streams of random numbers from C, each of which is checked before it's used.
import splitmix
import ./erand48 { Erand48, State }

// A call into C costs far more than a number does, so numbers are fetched many at a time.
const batch_size = 256

// NaN is outside this range too.
pub type Draw = F64 where 0.0 <= it < 1.0

// Each purpose has its own stream, so a change to one leaves the numbers of the others alone.
pub type Purpose = arrivals | vehicle_types | check_in_times

pub type BadDraw = out_of_range(F64) | wrong_count(Int)

pub BadDraw is Shown {
  fn text(self) -> LogLine {
    match self {
      :out_of_range(number) => "erand48 gave {number}, which isn't at least 0 and below 1"
      :wrong_count(count) => "erand48 gave {count} numbers when it was asked for {batch_size}"
    }
  }
}

pub type Stream { state: State, unused: Deque<Draw> }

// Each day has its own streams, so a day can be replayed without the days before it.
pub fn Stream.new(seed: u64, day: Int, purpose: Purpose) -> Stream {
  var bits = seed
  for part in [day, Int(purpose)] { bits = splitmix.next(edit bits) ^ u64.wrap(part) }
  bits = splitmix.next(edit bits)
  state = State { low: u16.wrap(bits), middle: u16.wrap(bits >> 16), high: u16.wrap(bits >> 32) }
  Stream { state, unused: Deque() }
}

pub fn Stream.draw(edit self) -> Draw {
  if @unused.is_empty() { @refill() }
  @unused.pop_front() else panic("a refill is never empty")
}

fn Stream.refill(edit self) {
  // A batch is taken whole if all of it is in range, and no number is changed to make it fit.
  claim last Erand48.generate(state, _) returned batch
    and state == old @state
    and succeeds
      == (batch.numbers.size == batch_size
        and every number in batch.numbers { 0.0 <= number < 1.0 })
  claim if succeeds {
    last Erand48.generate returned batch
      and @state == batch.next_state
      and identical(@unused.items(), old @unused.items() + batch.numbers)
  }

  batch = Erand48.generate(@state, batch_size)
  if batch.numbers.size != batch_size { fail BadDraw.wrong_count(batch.numbers.size) }
  for number in batch.numbers {
    @unused.push_back(Draw.of(number) else fail BadDraw.out_of_range(number))
  }

  @state = batch.next_state
}
