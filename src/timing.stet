// How long a tick is, and how a count of ticks is written as a time.

pub const tick_time = 70ms

// Returns a time as minutes, seconds and hundredths.
pub fn format_time(ticks: Size) -> Text {
  ms = (tick_time * ticks).ms()
  "{ms / 60_000}:{(ms / 1000 % 60).zero_pad(2)}.{(ms % 1000 / 10).zero_pad(2)}"
}

pub fn format_split(ticks: Int) -> Text {
  "{if ticks < 0 { "-" } else { "+" }}{format_time(ticks.abs())}"
}
