// The device's clock. A page test's own clock only runs steadily, so this is a port, which a test
// can provide to have the device sleep, or be set to another time.
pub port Device {
  now() -> Moment
}

pub data RealDevice {}

pub RealDevice is Device {
  fn now(self) -> Moment { Clock.now() }
}
