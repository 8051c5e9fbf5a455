// Three machines and the three sensors that hear them, which several files of tests share.

import unmix { Stretch }
import ../src/helpers { Rows, mix }

// A sine wave, a sawtooth and a pump, from one time up to another.
pub fn machines(start: Int, end: Int, loudness: [F64; 3] = [1.0; 3]) -> Rows {
  times = List.filled_by(end - start, at => start + at)
  [
    times.map(time => loudness[0] * (0.31 * F64(time)).sin()),
    times.map(time => loudness[1] * (F64(time % 37) / 18.0 - 1.0)),
    times.map(time => if time % 101 < 30 { loudness[2] } else { 0.0 }),
  ]
}

pub fn heard(signals: Rows) -> Rows {
  mix([[1.0, 0.6, 0.3], [0.4, 1.0, -0.5], [-0.3, 0.5, 0.8]], signals)
}

pub fn first_recording() -> Rows { heard(machines(0, 8000)) }

// The same, with a fourth sensor that adds no source.
pub fn with_spare_sensor() -> Rows {
  first_recording() + mix([[0.5, -0.7, 0.2]], machines(0, 8000))
}

// The pump has become three times as loud.
pub fn later_machines() -> Rows { machines(8000, 12_000, [1.0, 1.0, 3.0]) }

pub fn with_glitches(size: F64) -> Rows {
  var channels = first_recording()
  channels[1][500] += size
  channels[2][4000] -= size
  channels
}

pub fn cut(rows: Rows, skipped: [Stretch]) -> Rows {
  rows.map(samples => {
    List
      .filled_by(samples.size, at => at)
      .filter(at => not skipped.any(((start, end)) => start <= at < end))
      .map(at => samples[at])
  })
}
