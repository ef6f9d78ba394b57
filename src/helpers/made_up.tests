// Records that nobody played.
import ../records { Records, Spot, Trail }

// A ghost that stays in this column, which tells it from another of the same time.
pub fn trail_of(ticks: Size, x: u8 = 3) -> Trail { List.filled(ticks, Spot { x, y: 19 }) }

// Records of these steps and times, with no best run.
pub fn records_of(times: [(Size, Size)], x: u8 = 3) -> Records {
  var records = Records.new()
  for (step, ticks) in times { records.offer_step(step, trail_of(ticks, x)) }
  records
}
