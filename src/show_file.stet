// Reads a show file. README.md describes the format.
import ./banks
import ./network
import ./show { Cue, Jet, Light, Pipe, Pump, Show }
import ./statement { Mistake, Range, Statement }
import ./timing { Timing }
import ./timing_lines { TimingLines, beats }
import ./units { ms_per_tick }

// These ranges keep the fixed-point arithmetic precise, and inside 64 bits.
const basin_liters = Range { low: 1, high: 100_000_000 }
const head_meters = Range { low: 0.1, high: 100 }
const liters_per_second = Range { low: 0.1, high: 10_000 }
const length_meters = Range { low: 0.1, high: 1000 }
const bore_millimeters = Range { low: 5, high: 1000 }
const nozzle_millimeters = Range { low: 2, high: 200 }
const x_meters = Range { low: -500, high: 500 }
const travel_seconds = Range { low: 0.01, high: 10 }
const delay_seconds = Range { low: 0, high: 10 }
const degrees_per_second = Range { low: 1, high: 12_000 }
const height_meters = Range { low: 0.1, high: 100 }
const lean_degrees = Range { low: -60, high: 60 }

// So does this limit on a pump's nozzles together. No pump could lift water 2 mm through so much.
const most_square_meters = 60
const square_meter = 1_000_000_000

// At any speeds, their flows add up to a Size.
claim most_square_meters * square_meter * banks.max_speed <= 1 << 56

data JetId { pump: Size, jet: Size }

// What a name stands for.
type Part = junction(pump: Size, junction: Size) | jets(List<JetId>)

type Reader {
  timing_lines: TimingLines? = none,
  timing: Timing? = none,  // what those lines come to, from the first cue on
  last_beat: Size = 0,
  basin: Size? = none,
  pumps: List<Pump> = [],
  nozzle_areas: List<Int> = [],  // for each pump
  parts: Map<Text, Part> = Map(),
}

pub fn parse(text: Str) -> Show {
  var reader = Reader {}
  lines = text.trim_prefix("\u{feff}").lines()
  for index, line in lines {
    var next = statement.parse(index + 1, line) else continue
    reader.read(edit next)
    next.finish()
  }

  line = max(lines.size, 1)
  basin = reader.basin else fail Mistake { line, message: "the show has no basin" }
  if reader.timing_lines is none { fail Mistake { line, message: "the show has no tempo" } }
  timing = reader.timing else fail Mistake { line, message: "the show has no cues" }
  var result = Show { timing, last_beat: reader.last_beat, basin, pumps: reader.pumps }
  for edit pump in result.pumps {
    for edit jet in pump.jets { put_cues_in_order(edit jet) }
  }

  result
}

fn put_cues_in_order(edit jet: Jet) {
  jet.cues.sort_by_int(cue => cue.at)
  for i in 1..jet.cues.size {
    next = jet.cues[i]
    edit cue = jet.cues[i - 1]
    if cue.at == next.at {
      message = "{jet.name} already has a cue at that moment, on line {min(cue.line, next.line)}"
      fail Mistake { line: max(cue.line, next.line), message }
    }

    cue.until = min(cue.until, next.at)
  }
}

fn Reader.read(edit self, edit line: Statement) {
  match line.kind[..] {
    "tempo" => @read_tempo(edit line)
    "pause" => @timing_lines_for(line).read_pause(edit line)
    "mark" => @timing_lines_for(line).read_mark(edit line)
    "basin" => @read_basin(line)
    "pump" => @read_pump(edit line)
    "pipe" => @read_pipe(edit line)
    "jet" => @read_jet(edit line)
    "group" => @read_group(edit line)
    "cue" => @read_cue(edit line)
    else => fail line.mistake(
      "'{line.kind}' isn't tempo, pause, mark, basin, pump, pipe, jet, group or cue"
    )
  }
}

fn Reader.read_tempo(edit self, edit line: Statement) {
  if @timing_lines is none {
    @timing_lines = TimingLines(line)
  } else if line.has("at") or line.has("over") {
    @timing_lines_for(line).read_change(edit line)
  } else {
    fail line.mistake("there's already a tempo")
  }
}

// Returns the lines that this one is to join, if it's in its place.
fn Reader.timing_lines_for(self, line: Statement) -> edit TimingLines fails Mistake {
  if @timing is not none {
    fail line.mistake("a {line.kind} has to come before the first cue")
  }

  @timing_lines else fail line.mistake("the tempo has to come before a {line.kind}")
}

fn Reader.read_basin(edit self, line: Statement) {
  if @basin is not none { fail line.mistake("there's already a basin") }
  @basin = line.number("basin", line.subject, basin_liters) * (units.liter / 1000)
}

fn Reader.read_pump(edit self, edit line: Statement) {
  @define(line, :junction(@pumps.size, 0))
  head = line.take_number("head", head_meters) * (units.meter / 1000)
  flow = line.take_number("flow", liters_per_second) * (units.liter / 1000)
  @pumps.push(Pump { name: line.subject, head, free_flow: flow / units.ticks_per_second })
  @nozzle_areas.push(0)
}

fn Reader.read_pipe(edit self, edit line: Statement) {
  (pump, from) = @take_source(edit line)
  length = line.take_number("length", length_meters) * (units.meter / 1000)
  bore = line.take_number("bore", bore_millimeters)
  @pumps[pump].pipes.push(Pipe { from, length, bore })
  @define(line, :junction(pump, @pumps[pump].pipes.size))
}

fn Reader.read_jet(edit self, edit line: Statement) {
  // The new jet's motors have the speeds that its line gives.
  claim if succeeds {
    any pump in @pumps {
      pump.jets.last() is some(jet)
        and jet.name == (old line).subject
        and (old line).gives("travel", "0.3", jet.travel)
        and (old line).gives("swivel", "90", jet.swivel)
    }
  }

  (pump, from) = @take_source(edit line)
  @define(line, :jets([JetId { pump, jet: @pumps[pump].jets.size }]))

  travel = line.take_number("travel", travel_seconds, "0.3")
  swivel = line.take_number("swivel", degrees_per_second, "90")
  light = line.take_text("light", "white")
  nozzle = line.take_number("nozzle", nozzle_millimeters)
  @nozzle_areas[pump] += network.circle_area(nozzle)
  if @nozzle_areas[pump] > most_square_meters * square_meter {
    name = @pumps[pump].name
    fail line.mistake("the nozzles on {name} come to more than {most_square_meters} square meters")
  }

  @pumps[pump].jets.push(Jet {
    name: copy line.subject,
    from,
    x: line.take_number("x", x_meters) * (units.meter / 1000),
    nozzle,
    is_featured: line.take_flag("featured"),
    travel,
    valve_delay: (line.take_number("delay", delay_seconds, "0") + ms_per_tick / 2) / ms_per_tick,
    swivel,
    light: parse_light(line, light),
  })
}

fn Reader.read_group(edit self, edit line: Statement) {
  names = line.take_text("jets")
  jets = @find_jets(line, names)
  @define(line, :jets(jets))
}

fn Reader.read_cue(edit self, edit line: Statement) {
  if @timing is none and @timing_lines is some(lines) { @timing = lines.timing() }
  timing = @timing else fail line.mistake("the tempo has to come before the first cue")
  jets = @find_jets(line, line.subject)
  starts = line.take_text("at")
  hold = line.take_number("hold", beats, "0")
  stagger = line.take_number("stagger", beats, "0")
  heights = line.take_each("height", jets.size, none)
  leans = line.take_each("lean", jets.size, "0")
  sweeps = if line.has("sweep") { line.take_each("sweep", jets.size, none) } else { copy leans }
  lights: List<Text> = if line.has("light") { line.take_each("light", jets.size, none) } else { [] }

  for i, id in jets {
    edit jet = @pumps[id.pump].jets[id.jet]
    height = line.number("height", heights[i], height_meters) * (units.meter / 1000)
    lean = line.number("lean", leans[i], lean_degrees) * units.degree / 1000
    last_lean = line.number("sweep", sweeps[i], lean_degrees) * units.degree / 1000
    light = if lights.get(i) is some(name) { parse_light(line, name) } else { jet.light }
    for start in starts.split(',') {
      beat = line.number("at", start, beats) + i * stagger
      if beat + hold > beats.high.units { fail line.mistake("the cue goes on past beat 100000") }
      at = timing.tick_of(beat)
      until = timing.tick_of(beat + hold)
      if until > timing_lines.most_seconds * units.ticks_per_second {
        fail line.mistake("the cue goes on past {timing_lines.most_seconds} s")
      }

      @last_beat = max(@last_beat, beat + hold)
      jet.cues.push(Cue {
        line: line.line,
        beat: i32(beat),
        at: i32(at),
        until: i32(until),
        asked_end: i32(until),
        height: i32(height),
        lean: i16(lean),
        last_lean: i16(if at < until { last_lean } else { lean }),
        light,
      })
    }
  }
}

// Looks up a list of jets and groups that's separated by commas.
fn Reader.find_jets(self, line: Statement, names: Str) -> List<JetId> {
  var found = Set<JetId>()
  for name in names.split(',') {
    some(:jets(jets)) = @parts.get(name)
      else fail line.mistake("there's no jet or group named '{name}' above this line")
    for id in jets {
      if found.has(id) {
        fail line.mistake("{@pumps[id.pump].jets[id.jet].name} is listed twice")
      }

      found.add(id)
    }
  }

  found.keys()
}

// A source has to be defined above what it feeds, so the pipes can't form a loop.
fn Reader.take_source(self, edit line: Statement) -> (Size, Size) {
  name = line.take_text("from")
  some(:junction(pump, junction)) = @parts.get(name)
    else fail line.mistake("there's no pump or pipe named '{name}' above this line")
  (pump, junction)
}

fn Reader.define(edit self, line: Statement, take part: Part) {
  name = line.subject
  if not is_name(name) {
    fail line.mistake("'{name}' isn't a name: begin with a letter, and use letters, digits, - or _")
  }

  if @parts.has(name) { fail line.mistake("the name '{name}' is already in use") }
  @parts[name] = part
}

// Names go into the valve program as they are, so they have nothing that CSV would need to quote.
fn is_name(text: Str) -> Bool {
  first = text.get(0) else return false
  first.is_letter() and text.bytes.all(b => b.is_letter() or b.is_digit() or b is '-' | '_')
}

fn parse_light(line: Statement, name: Str) -> Light {
  Light.from_name(name) else {
    names = Light.all.map(light => light.name).join(", ")
    fail line.mistake("'{name}' isn't a light. The lights are {names}")
  }
}
