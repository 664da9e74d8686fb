// The water between two readings of a dial, which may have rolled over or been replaced.
part of readings

// How many digits a dial has before the point. A Volume can't hold a full turn of a longer one.
pub type Digits = Int where 1 <= it <= 15

// What was written down at one visit to a meter.
pub data Reading {
  date: time.Date,
  dial: Volume,               // At a replacement, this is the old meter's last reading.
  rollover: Digits? = none,   // The dial, which has this many digits, has passed zero.
  new_meter: Volume? = none,  // The meter was replaced by one that showed this.
}

// The reading that the next entry counts from.
pub fn Reading.resumes_at(self) -> Volume {
  claim if @new_meter is some(start) { result == start } else { result == @dial }

  @new_meter else @dial
}

fn full_turn(digits: Digits) -> CubicMeters {
  claim result.units == 1000 * Int(10).power(digits)

  CubicMeters(Int(10).pow(digits))
}

// Whether a reading can come after a dial showed `previous`.
spec fn can_follow(previous: Volume, reading: Reading) -> Bool {
  match reading.rollover {
    none => reading.dial >= previous
    some(digits) => reading.dial < previous and previous.units < 1000 * Int(10).power(digits)
  }
}

spec fn liters_since(previous: Volume, reading: Reading) -> Int {
  turn = if reading.rollover is some(digits) { 1000 * Int(10).power(digits) } else { 0 }
  reading.dial.units - previous.units + turn
}

fn water_since(previous: Volume, reading: Reading) -> Volume {
  claim succeeds == can_follow(previous, reading)
  claim if succeeds { result.units == liters_since(previous, reading) }

  digits = reading.rollover else {
    if reading.dial < previous { fail Refusal.unmarked_drop(previous) }
    return reading.dial - previous
  }

  if reading.dial >= previous { fail Refusal.needless_rollover(previous) }
  turn = full_turn(digits)
  if previous >= turn { fail Refusal.dial_too_short(previous) }
  turn - previous + reading.dial
}
