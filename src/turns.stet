// Lets cores that each work on a piece of a book write their results in the book's order.
import io
import tasks

// A turn usually ends sooner than a sleeping core could be woken, so the core that's next looks
// this many times before it sleeps.
const looks_before_sleeping = 20_000

const turn_ended = tasks.Notify.new()

pub type Counter { piece: Size = 0 }

pub fn Counter.new() -> Counter { Counter {} }

fn Counter.current(self) -> Size { @piece }

fn Counter.advance(edit self) { @piece += 1 }

pub locked port Turn = Counter { current, advance }

// Waits until all earlier pieces have ended their turns. It's canceled if another core fails.
pub fn wait_for(piece: Size, looks: Size = looks_before_sleeping) {
  sleep_until(piece - 1)
  for _ in 0..looks {
    if Turn.current() == piece { return }
  }

  sleep_until(piece)
}

fn sleep_until(piece: Int) {
  has_come = turn_ended.wait_until(() => Turn.current() >= piece)
  if not has_come { fail io.Error { path: "the report", reason: :canceled } }
}

pub fn end() {
  Turn.advance()
  turn_ended.wake_all()
}
