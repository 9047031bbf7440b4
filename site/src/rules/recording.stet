// What the pointer reported. Samples can be added, and nothing can change one afterward, though a
// whole stroke can be copied to an earlier time.
import json { Json }
import ./geometry { Point }

pub const millisecond = 1000
pub const second = 1000 * millisecond
pub const latest = 1_000_000 * second
pub const full_pressure = 10_000

// The recording's clock stops once the pen has been up for this long, so that a coffee break
// doesn't fill the timeline.
pub const longest_rest = 600 * millisecond

// Microseconds on the recording's clock.
pub type Time = Int where 0 <= it <= latest
pub type Pressure = Int where 0 <= it <= full_pressure

pub table Device | label: Str {
  pen            | "pen"
  mouse          | "mouse"
  touch          | "touch screen"
}

pub Device is Json

pub data Sample { time: Time, at: Point, pressure: Pressure }

// All that was reported from touching the paper to leaving it.
pub type Stroke { pub readonly device: Device, pub readonly samples: List<Sample> }
  claim @samples.size > 0
  claim every later in 0..@samples.size {
    every earlier in 0..later { @samples[earlier].time <= @samples[later].time }
  }

pub fn Stroke.new(device: Device, first: Sample) -> Stroke {
  claim result.device == device and result.samples == [first]

  Stroke { device, samples: [first] }
}

// Returns none unless there are samples, and they're in order of time.
pub fn Stroke.of(device: Device, samples: [Sample]) -> Stroke? {
  claim if result is some(stroke) { stroke.device == device and stroke.samples == samples }

  if samples.is_empty() or not samples.is_sorted_by(sample => sample.time) { return none }
  Stroke { device, samples: samples.list() }
}

pub fn Stroke.start(self) -> Time { @samples[0].time }

pub fn Stroke.end(self) -> Time { @samples[@samples.size - 1].time }

// No sample is turned away. One that's stamped before the last is given the last one's time.
pub fn Stroke.add(edit self, sample: Sample) {
  claim @samples == old @samples + [Sample { ..sample, time: max(sample.time, old @end()) }]
  claim @device == old @device

  @samples.push(Sample { ..sample, time: max(sample.time, @end()) })
}

// The same stroke, if it had been drawn `lead` microseconds earlier.
pub fn Stroke.earlier_by(self, lead: Int) -> Stroke {
  require 0 <= lead <= @start()
  claim result.is_earlier_copy(self, lead)

  Stroke { device: @device, samples: @samples.map(it => Sample { ..it, time: it.time - lead }) }
}

// It has all of the other's samples, with their places, their pressures and the times between them.
pub spec fn Stroke.is_earlier_copy(self, other: Stroke, lead: Int) -> Bool {
  @device == other.device and @samples.size == other.samples.size and every i, sample in @samples {
    sample.at == other.samples[i].at
      and sample.pressure == other.samples[i].pressure
      and sample.time == other.samples[i].time - lead
  }
}

// Its samples, timed from its own start. They're the same wherever the stroke is on the clock.
pub fn Stroke.from_zero(self) -> List<Sample> {
  claim result.size == @samples.size and every i, sample in @samples {
    result[i] == Sample { ..sample, time: sample.time - @samples[0].time }
  }

  @earlier_by(@start()).samples
}

// The position of one of a recording's strokes, and how much earlier it's to start.
pub data Move { stroke: Int, lead: Int }

pub type Recording { pub readonly strokes: List<Stroke> }
  // One stroke ends before the next begins.
  claim every i in 1..@strokes.size { @strokes[i - 1].end() <= @strokes[i].start() }

pub fn Recording.new() -> Recording { Recording { strokes: [] } }

pub fn Recording.start(self) -> Time { @strokes.first()?.start() else 0 }

pub fn Recording.end(self) -> Time { @strokes.last()?.end() else 0 }

pub fn Recording.sample_count(self) -> Int { @strokes.sum(stroke => stroke.samples.size) }

// How often the device reported while it was down.
pub fn Recording.samples_a_second(self) -> Int? {
  time_down = @strokes.sum(stroke => stroke.end() - stroke.start())
  if time_down == 0 { return none }
  ((@sample_count() - @strokes.size) * second + time_down / 2) / time_down
}

// Returns false for a stroke that begins before the last one ended.
pub fn Recording.add(edit self, stroke: Stroke) -> Bool {
  claim result == (stroke.start() >= old @end())
  claim @strokes == if result { old @strokes + [stroke] } else { old @strokes }

  if stroke.start() < @end() { return false }
  @strokes.push(stroke)
  true
}

// Just the strokes that have a move, each at its new time.
pub fn Recording.moved(self, moves: [Move]) -> Recording {
  claim result.strokes.size == moves.size and every i, move in moves {
    0 <= move.stroke < @strokes.size
      and result.strokes[i].is_earlier_copy(@strokes[move.stroke], move.lead)
  }

  var moved = Recording()
  for move in moves {
    if not moved.add(@strokes[move.stroke].earlier_by(move.lead)) {
      panic("no stroke is moved past another")
    }
  }

  moved
}

// When a stroke begins, if the pen has been up for `rest` microseconds.
pub fn Recording.time_after(self, rest: Int) -> Time {
  claim result >= @end()
  claim if @strokes.size > 0 and 0 <= rest and @end() + longest_rest <= latest {
    result - @end() == min(rest, longest_rest)
  }

  if @strokes.is_empty() { return 0 }
  min(@end() + rest.clamp(0, longest_rest), latest)
}

// The first `count` strokes lie between the recording's start and the end of the last of them.
pub proof fn strokes_lie_within(recording: Recording, count: Int) {
  require 0 <= count <= recording.strokes.size
  claim every stroke in recording.strokes[..count] {
    recording.start() <= stroke.start() and stroke.end() <= recording.strokes[count - 1].end()
  }

  if count > 0 { strokes_lie_within(recording, count - 1) }
}
