// A rhythm is the few beats that one strider taps, as milliseconds from the start of a bar.

pub const bar_length = 5000
pub const most_beats = 8

// A strider can't lift its feet and tap again any sooner than this.
pub const shortest_rest = 80

pub type Beat = Int where 0 <= it <= bar_length

pub type Rhythm { pub readonly beats: List<Beat> }
  claim @beats.size <= most_beats
  claim every later in 0..@beats.size {
    every earlier in 0..later { @beats[earlier] + shortest_rest <= @beats[later] }
  }

pub fn Rhythm.new() -> Rhythm { Rhythm { beats: [] } }

// Returns none unless a strider could tap every one of these times.
pub fn Rhythm.from_times(times: [Int]) -> Rhythm? {
  var rhythm = Rhythm()
  for time in times {
    if rhythm.add(try Beat.of(time)) is none { return none }
  }

  rhythm
}

pub fn Rhythm.is_silent(self) -> Bool { @beats.is_empty() }
pub fn Rhythm.is_full(self) -> Bool { @beats.size == most_beats }

// The index of the beat that's nearest to `time`, and of the earlier on a tie.
pub fn Rhythm.nearest(self, time: Beat) -> Int? {
  claim (result is none) == @is_silent()
  claim if result is some(found) {
    0 <= found < @beats.size and every other in @beats {
      ((@beats[found] - time).abs(), @beats[found]) <= ((other - time).abs(), other)
    }
  }

  @beats.find(try @beats.min_by(beat => (beat - time).abs()))
}

// Returns the new beat's index, or none if there's no room for it.
pub fn Rhythm.add(edit self, beat: Beat) -> Int? {
  spec is_clear = every other in old @beats { (other - beat).abs() >= shortest_rest }
  claim (result is not none) == (is_clear and old @beats.size < most_beats)
  claim if result is some(at) { @beats == old @beats[..at] + [beat] + old @beats[at..] }
  claim if result is none { identical(self, old self) }

  if @is_full() or @beats.any(other => (other - beat).abs() < shortest_rest) { return none }
  index = @beats.find_where(other => other > beat) else @beats.size
  @beats.insert(index, beat)
  index
}

// Adds a beat on the first free half second after the last beat, going round the bar if it has to.
pub fn Rhythm.add_next(edit self) -> Int? {
  last = @beats.last() else 0
  half_seconds = List.filled_by(bar_length / 500 + 1, step => Beat(step * 500))
  for beat in half_seconds.sorted_by(time => time < last) {
    if @add(beat) is some(index) { return index }
  }

  none
}

pub fn Rhythm.remove(edit self, index: Int) {
  require 0 <= index < @beats.size
  claim @beats == old @beats[..index] + old @beats[index + 1..]

  _ = @beats.remove(index)
}

// Moves one beat as near to `time` as its neighbors and the ends of the bar allow.
pub fn Rhythm.nudge(edit self, index: Int, time: Int) {
  require 0 <= index < @beats.size
  claim @beats.size == old @beats.size
  claim every other in 0..@beats.size { other == index or @beats[other] == old @beats[other] }
  claim min(time, old @beats[index]) <= @beats[index] <= max(time, old @beats[index])

  // It stops short only against a neighbor or an end of the bar.
  claim if @beats[index] < time {
    @beats[index] == bar_length or @beats.get(index + 1) == @beats[index] + shortest_rest
  }

  claim if @beats[index] > time {
    @beats[index] == 0 or @beats.get(index - 1) == @beats[index] - shortest_rest
  }

  earliest = if index == 0 { 0 } else { @beats[index - 1] + shortest_rest }
  latest = if index == @beats.size - 1 { bar_length } else { @beats[index + 1] - shortest_rest }
  @beats[index] = time.clamp(earliest, latest)
}

// Slides the whole rhythm, so that it starts as near to `time` as the bar allows.
pub fn Rhythm.start_at(edit self, time: Beat) {
  claim @beats.size == old @beats.size
  claim every i in 0..@beats.size { @beats[i] - @beats[0] == old @beats[i] - old @beats[0] }
  claim @is_silent() or @beats[0] == time or (@beats[0] < time and @beats.last() == bar_length)

  if @is_silent() { return }
  shift = min(time - @beats[0], bar_length - @beats[@beats.size - 1])
  @beats = @beats.map(beat => Beat(beat + shift))
}

// A time as people read it, such as "1.25".
pub fn seconds(time: Int) -> Text { (F64(time) / 1000.0).to_fixed(2) }
