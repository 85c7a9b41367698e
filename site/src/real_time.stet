// The device's time, to the minute.
import ./device { Device }
import ./wall_clock { minute_of }

pub var minute = minute_of(Device.now())

task keep_time {
  loop {
    await sleep(1m - Duration.from_ms(Device.now().ms() % 60_000))
    read_again()
  }
}

pub fn read_again() { @minute = minute_of(Device.now()) }
