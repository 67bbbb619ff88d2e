// The clock. Times are in seconds since the first dawn began.

pub const length = 72.0

pub table Phase | begins: F64 {
  dawn          | 0.0
  daytime       | 6.0
  dusk          | 46.0
  night         | 60.0
}

pub fn number(time: F64) -> Int { (time / length).to_int_clamped(0, 1_000_000_000) + 1 }

pub fn phase(time: F64) -> Phase {
  Phase.all.last_where(candidate => candidate.begins <= time.floor_mod(length)) else :dawn
}

pub fn Phase.is_light(self) -> Bool { self is :dawn | :daytime }
