// Writes a plan as CSV, with a row for each command, in the order that they're sent. Within a tick,
// the rows go jet by jet: first its light, then its swivel and then its valve.
import parallel
import ./banks { Seat }
import ./network { Network }
import ./planner { Plan }
import ./ramp { Passage, Ramp, Ramps, ramps_of }
import ./show { Light, Show }
import ./track { unpack }
import ./units { fully_open, hundredths, max_lean }

// The file is made in pieces of about this many ticks times jets.
const piece_size = 1 << 16
const least_piece_ticks = 512

// Text is copied in whole blocks, and what's left over is overwritten by the text that follows.
const block = 16

// A word has up to seven bytes of text, and then their count.
fn word_of(text: Str) -> u64 {
  var word = u64(text.size) << 56
  for i, byte in text.bytes { word |= u64(byte) << (8 * i) }
  word
}

// The end of a row, for each lean or opening from the least.
const endings: List<u64> =
  List.filled_by(max_lean + fully_open + 1, i => word_of("{hundredths(i - max_lean)}\n"))

// The text between a row's time and its value, with room to read whole blocks.
data Label { bytes: List<u8>, size: Size }

fn Label.new(text: Str) -> Label {
  var bytes = copy text.bytes
  bytes.grow_to(max(text.size.round_up(block), block), 0)
  Label { bytes, size: text.size }
}

// A jet, with the ticks at which its light is set.
data Channel {
  pump: Size,
  seat: Seat,
  delay: Size,
  lights: List<(Int, Light)>,
  light: Label,
  swivel: Label,
  valve: Label,
}

// A passage, with the ramps for each channel. Outside the passage, a file has only their rows.
data Excerpt { passage: Passage, ramps: List<Ramps> }

// The file runs from tick `start` up to `end`.
pub type ValveProgram {
  channels: List<Channel>,
  excerpt: Excerpt? = none,  // none for the whole show
  start: Int,
  end: Int,
  piece_ticks: Int,
}

// The lights are first set at tick `start`, and the file has no command from before that.
pub fn ValveProgram.new(show: Show, plan: Plan, start: Int) -> ValveProgram {
  var channels = List<Channel>(), end = start + 1
  for p, pump in show.pumps {
    seats = Network(pump).seats
    end = max(end, plan.pumps[p].valves.span().1 + 1)
    for j, jet in pump.jets {
      var lights = List<(Int, Light)>.filled(1, (start, jet.light_at(start)))
      for cue in jet.cues {
        if cue.at > start and cue.light != lights[lights.size - 1].1 {
          lights.push((cue.at, cue.light))
        }
      }

      end = max(end, lights[lights.size - 1].0 + 1)
      channels.push(Channel {
        pump: p,
        seat: seats[j],
        delay: jet.valve_delay,
        lights,
        light: Label(",{jet.name},light,"),
        swivel: Label(",{jet.name},swivel,"),
        valve: Label(",{jet.name},valve,"),
      })
    }
  }

  piece_ticks = max(piece_size / channels.size, least_piece_ticks)
  ValveProgram { channels, start, end, piece_ticks }
}

// Returns the program for one passage, on a fountain that's idle before it and shut after it.
pub fn ValveProgram.cut(show: Show, plan: Plan, passage: Passage) -> ValveProgram {
  // The file takes in every move of every ramp, so it doesn't end while a valve is open.
  claim result.start <= passage.from and passage.to < result.end
  claim result.excerpt is some(own)
    and own.passage == passage
    and every jet in own.ramps { jet.lie_within(result.start, result.end) }

  var ramps = List<Ramps>(), start = passage.from, end = passage.to + 1
  for p, pump in show.pumps {
    for jet in ramps_of(pump, plan.pumps[p], passage) {
      invariant every earlier in ramps { earlier.lie_within(start, end) }

      (start, end) = (min(start, jet.turn.start + 1), max(end, jet.shut.end() + 1))
      ramps.push(jet)
    }
  }

  excerpt = Excerpt { passage, ramps }
  ValveProgram { ..ValveProgram(show, plan, passage.from), excerpt, start, end }
}

pub fn ValveProgram.piece_count(self) -> Int { (@end - @start).ceil_div(@piece_ticks) }

// The plan has to be the one that the program was made with.
pub fn ValveProgram.piece(self, plan: Plan, number: Int) -> List<u8> {
  var out = Rows {}
  if number == 0 { out.bytes.extend("seconds,jet,control,value\n") }
  @put_piece(edit out, plan, number)
  take out.bytes
}

// How many rows there are, and the ticks of the first and the last.
pub data Tally { rows: Int = 0, first: Int = Int.max_value(), last: Int = Int.min_value() }

inline fn Tally.add(edit self, other: Tally) {
  @rows += other.rows
  @first = min(@first, other.first)
  @last = max(@last, other.last)
}

// Some of a file's rows, which are counted as they're added.
data Rows { bytes: List<u8> = [], tally: Tally = Tally {} }

inline fn Rows.count(edit self, rows: Int, tick: Int) {
  @tally.add(Tally { rows, first: tick, last: tick })
}

// The pieces aren't kept once they're saved, so this makes them again. Every jet has a row for its
// light, so there's at least one.
pub fn ValveProgram.tally(self, plan: Plan) -> Tally {
  pieces = parallel.filled_by(@piece_count(), number => {
    var out = Rows {}
    @put_piece(edit out, plan, number)
    out.tally
  })

  var total = Tally {}
  for piece in pieces { total.add(piece) }
  total
}

fn ValveProgram.put_piece(self, edit out: Rows, plan: Plan, number: Int) {
  from = @start + number * @piece_ticks
  to = min(from + @piece_ticks, @end)
  if @excerpt is some(Excerpt { passage, ramps }) {
    (inside, after) = (passage.from.clamp(from, to), (passage.to + 1).clamp(from, to))
    put_ramps(edit out, @channels, ramps, from, inside)
    put_rows(edit out, @channels, plan, inside, after)
    put_ramps(edit out, @channels, ramps, after, to)
  } else {
    put_rows(edit out, @channels, plan, from, to)
  }
}

// Adds the ramps' rows from one tick up to another.
fn put_ramps(edit out: Rows, channels: [Channel], ramps: [Ramps], from: Int, to: Int) {
  for tick in from..to {
    time = hundredths(tick)
    for c, channel in channels {
      put_move(edit out, tick, time, channel.swivel, ramps[c].turn)
      put_move(edit out, tick, time, channel.valve, ramps[c].open)
      put_move(edit out, tick, time, channel.valve, ramps[c].shut)
    }
  }
}

// Adds a row if the ramp moves its motor in this tick.
fn put_move(edit out: Rows, tick: Int, time: Str, label: Label, ramp: Ramp) {
  if ramp.at(tick) == ramp.at(tick - 1) { return }
  out.bytes.extend(time)
  out.bytes.extend(label.bytes[..label.size])
  out.bytes.extend("{hundredths(ramp.at(tick))}\n")
  out.count(1, tick)
}

// Adds the show's rows from one tick up to another.
fn put_rows(edit out: Rows, channels: [Channel], plan: Plan, from: Int, to: Int) {
  longest_delay = channels.map(channel => channel.delay).max() else 0
  valves = plan.pumps.map(pump => unpack(pump.valves, from - 1, to - from + 1 + longest_delay))
  swivels = plan.pumps.map(pump => unpack(pump.swivels, from - 1, to - from + 1))
  var next_lights = channels.map(channel => channel.lights.partition_point(((at, _)) => at < from))

  room = channels.sum(channel => 3 * (channel.swivel.bytes.size + 2 * block))
  var line = List.filled(room, u8(0))
  for tick in from..to {
    time = Label(hundredths(tick))
    var at = 0, rows = 0
    for c, channel in channels {
      if channel.lights.get(next_lights[c]) is some((when, light)) and when == tick {
        at = put_row(edit line, at, time, channel.light, word_of("{light.name}\n"))
        rows += 1
        next_lights[c] += 1
      }

      Seat { bank, lane } = channel.seat
      bank_count = plan.pumps[channel.pump].valves.steps.size
      before = (tick - from) * bank_count + bank
      leans = swivels[channel.pump][..]
      lean = leans[before + bank_count][lane]
      if lean != leans[before][lane] {
        at = put_row(edit line, at, time, channel.swivel, endings[lean + max_lean])
        rows += 1
      }

      openings = valves[channel.pump][before + channel.delay * bank_count..]
      opening = openings[bank_count][lane]
      if opening != openings[0][lane] {
        at = put_row(edit line, at, time, channel.valve, endings[opening + max_lean])
        rows += 1
      }
    }

    out.bytes.extend(line[..at])
    if rows > 0 { out.count(rows, tick) }
  }
}

// Returns where the row ends.
inline fn put_row(edit out: [u8], at: Size, time: Label, label: Label, ending: u64) -> Size {
  out[at..at + block].copy_from(time.bytes[..block])
  middle = at + time.size
  out[middle..middle + block].copy_from(label.bytes[..block])
  if label.size > block {
    out[middle..middle + label.size].copy_from(label.bytes[..label.size])
  }

  out.store_le64(middle + label.size, ending)
  middle + label.size + Int(ending >> 56)
}
