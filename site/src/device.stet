// These ports let a test add what a real device does and a page test's browser doesn't. On the page
// itself they change nothing.

// A page test's frames all fall on whole milliseconds.
pub port Frames {
  time_of(reported: F64) -> F64
}

// A page test reports every finger's lift.
pub port Lifts {
  is_lost() -> Bool
}

pub data RealDevice {}

pub RealDevice is Frames {
  fn time_of(self, reported: F64) -> F64 { reported }
}

pub RealDevice is Lifts {
  fn is_lost(self) -> Bool { false }
}
