// The tide, which is the clock that everything else waits on. Time is counted in whole minutes.
import math

// A tide takes 12 hours and 24 minutes, and each one begins with its low water.
pub const period = 744
pub const low_minutes = 200

pub fn is_low(minute: Size) -> Bool { minute % period < low_minutes }
pub fn is_low_next_minute(minute: Size) -> Bool { (minute + 1) % period < low_minutes }

// How long it is until a low tide next begins. During a low tide, that's the one after it.
pub fn minutes_to_next_low(minute: Size) -> Int {
  claim 1 <= result <= period
  claim (minute + result) % period == 0

  period - minute % period
}

// How much longer the tide stays low, which is 0 if it isn't.
pub fn low_minutes_left(minute: Size) -> Int {
  claim result >= 0 and (minute + result) % period >= low_minutes
  claim every later in minute..minute + result { later % period < low_minutes }

  max(low_minutes - minute % period, 0)
}

// The height of the sea, from -1.0 in the middle of a low tide to 1.0 half a tide later.
pub fn height(minute: F64) -> F64 {
  -((minute - F64(low_minutes / 2)) / F64(period) * math.tau).cos()
}
