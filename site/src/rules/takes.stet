// A session's takes. They share one clock, but each has a recording of its own, so whatever is
// found or advised for one can't rest on another's strokes.
import unicode
import ./analysis { Analysis }
import ./recording { Move, Recording, Stroke, longest_rest, strokes_lie_within }
import ./removal { lead_after, moves_without, spared }
import ./selection { Selection }

pub const most_takes = 12
pub const longest_name = 40

// It's empty for a take that goes by its number.
pub type Name = Text where it.is_empty() or unicode.grapheme_count(it) <= longest_name

// Returns none if it's too long.
pub fn name_from(typed: Str) -> Name? { Name.of(unicode.trim(typed)) }

pub fn default_title(number: Int) -> Text { "Take {number + 1}" }

pub data Take { name: Name, analysis: Analysis }

pub fn Take.is_empty(self) -> Bool { @analysis.recording.strokes.is_empty() }

spec fn Take.spans_its_strokes(self) -> Bool {
  own = @analysis.recording
  own.start() <= own.end()
    and every stroke in own.strokes { own.start() <= stroke.start() and stroke.end() <= own.end() }
}

pub type Takes { pub readonly all: List<Take> }
  claim 1 <= @all.size <= 12
  // Only the newest can be empty, and one take ends before the next begins.
  claim every i in 1..@all.size {
    not @all[i - 1].is_empty()
      and (@all[i].is_empty()
        or @all[i - 1].analysis.recording.end() <= @all[i].analysis.recording.start())
  }

pub fn Takes.new() -> Takes { Takes { all: [Take { name: "", analysis: Analysis() }] } }

pub fn Takes.newest(self) -> Int { @all.size - 1 }

pub fn Takes.title(self, number: Int) -> Text {
  if @all[number].name.is_empty() { default_title(number) } else { @all[number].name }
}

pub fn Takes.strokes_before(self, number: Int) -> Int {
  @all[..number].sum(one => one.analysis.recording.strokes.size)
}

pub fn Takes.can_start_new(self) -> Bool {
  @all.size < most_takes and not @all[@newest()].is_empty()
}

pub fn Takes.start_new(edit self) -> Bool {
  claim result == (old @all.size < 12 and not old @all[@all.size - 1].is_empty())
  claim @all.size == old @all.size + if result { 1 } else { 0 }
  claim every i, before in old @all { identical(@all[i], before) }
  claim if result {
    @all[@all.size - 1].is_empty() and @all[@all.size - 1].name == ""
  }

  if not @can_start_new() { return false }
  @all.push(Take { name: "", analysis: Analysis() })
  true
}

// Returns false for a stroke that begins before the last one ended, whichever take that's in.
pub fn Takes.add(edit self, stroke: Stroke) -> Bool {
  spec last = old @all.size - 1
  spec drawn = (old @all)[last].analysis.recording.strokes
  claim result == every before in old @all { before.analysis.recording.end() <= stroke.start() }
  claim @all.size == old @all.size and @all[last].name == (old @all)[last].name
  claim @all[last].analysis.recording.strokes == if result { drawn + [stroke] } else { drawn }

  // Every other take keeps its samples and its measurements.
  claim every i in 0..last { identical(@all[i], (old @all)[i]) }

  if @all.any(each => stroke.start() < each.analysis.recording.end()) { return false }
  @all[@all.size - 1].analysis.add(stroke)
}

pub fn Takes.rename(edit self, number: Int, name: Name) {
  require 0 <= number < @all.size
  claim @all.size == old @all.size and every i, before in old @all {
    identical(@all[i].analysis, before.analysis)
      and @all[i].name == if i == number { name } else { before.name }
  }

  @all[number].name = name
}

// Takes out each of a take's strokes that has a selected sample, and closes up the timeline.
// Returns whether the take went too.
pub fn Takes.remove(edit self, number: Int, selection: Selection) -> Bool {
  require 0 <= number < @all.size
  spec was = (old @all)[number]
  spec stays = spared(was.analysis.recording, selection)
  claim result == (stays.is_empty() and number < old @all.size - 1)
  claim @all.size == old @all.size - if result { 1 } else { 0 }

  // Its strokes are just those with no selected sample, each as it was but for when it starts.
  claim if not result {
    left = @all[number].analysis.recording.strokes
    @all[number].name == was.name and left.size == stays.size and every i, position in stays {
      drawn = was.analysis.recording.strokes[position]
      left[i].is_earlier_copy(drawn, drawn.start() - left[i].start())
    }
  }

  spec planned = moves_without(was.analysis.recording, selection)
  claim if not result {
    @all[number].analysis.recording == was.analysis.recording.moved(planned)
  }

  // Every other take keeps its name, its samples and its measurements, and a later one moves as a
  // whole.
  claim every i in 0..number { identical(@all[i], (old @all)[i]) }
  claim every i in number + 1..old @all.size {
    (before, after) = ((old @all)[i], @all[if result { i - 1 } else { i }])
    lead = before.analysis.recording.start() - after.analysis.recording.start()
    after.name == before.name and after.analysis.is_earlier_copy(before.analysis, lead)
  }

  own = @all[number].analysis.recording
  moves = moves_without(own, selection)
  proof strokes_lie_within(own, own.strokes.size)
  left = Take { ..@all[number], analysis: @all[number].analysis.moved(moves) }
  later = moved_up(@all[number + 1..], own, moves)
  goes_too = left.is_empty() and not later.is_empty()
  prove left.is_empty() or own.start() <= left.analysis.recording.start()
  prove if later.first() is some(next) and not next.is_empty() {
    if left.is_empty() {
      next.analysis.recording.start() == own.start()
    } else {
      left.analysis.recording.end() <= next.analysis.recording.start()
    }
  }

  prove every i in 1..later.size {
    not later[i - 1].is_empty()
      and (later[i].is_empty()
        or later[i - 1].analysis.recording.end() <= later[i].analysis.recording.start())
  }

  @all.truncate(number)
  if not goes_too { @all.push(left) }
  @all.append(later)
  goes_too
}

// The takes that follow a recording, once its strokes have made these moves.
fn moved_up(later: [Take], recording: Recording, moves: [Move]) -> List<Take> {
  claim result.size == later.size
  claim if later.first() is some(next) {
    lead = lead_after(recording, moves, recording.strokes.size, next.analysis.recording.start())
    every i, one in later {
      result[i].name == one.name and result[i].analysis.is_earlier_copy(one.analysis, lead)
    }
  }

  next = later.first() else return []
  lead = lead_after(recording, moves, recording.strokes.size, next.analysis.recording.start())
  later.map(one => Take { ..one, analysis: one.analysis.earlier_by(lead) })
}

// Where a take begins on the timeline, which is halfway through the rest before it.
pub fn Takes.border(self, number: Int) -> Int {
  require 0 <= number < @all.size

  if number == 0 { return 0 }
  (rest_from, own) = (@all[number - 1].analysis.recording.end(), @all[number].analysis.recording)
  rest = if own.strokes.is_empty() { longest_rest } else { own.start() - rest_from }
  rest_from + rest.ceil_div(2)
}

// The take whose part of the timeline has this time.
pub fn Takes.at_time(self, time: Int) -> Int {
  claim 0 <= result < @all.size

  // A sample's time leads to its own take, unless the next one starts at that very time.
  claim every number, one in @all {
    every stroke in one.analysis.recording.strokes {
      if stroke.start() <= time <= stroke.end() and every later in @all[number + 1..] {
        later.is_empty() or time < later.analysis.recording.start()
      } {
        result == number
      }
    }
  }

  prove every one in @all { one.spans_its_strokes() } by {
    strokes_lie_within(one.analysis.recording, one.analysis.recording.strokes.size)
  }

  for number in reverse 1..@all.size {
    if @border(number) <= time { return number }
  }

  0
}

// Every take's strokes in one recording, which is for the clock and for counting, and never judged.
pub fn Takes.joined(self) -> Recording {
  var whole = Recording()
  for one in @all {
    for stroke in one.analysis.recording.strokes {
      if not whole.add(stroke) { panic("takes are in order") }
    }
  }

  whole
}
