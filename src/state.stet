// Where a pump's jets are between two legs. A long show has many of these, so they're packed.
import ./banks { Openings, Seat }
import ./pilots { Pilots, resting }
import ./units { Lean, Opening, max_lean }

// `words` has a jet word for each jet. After those, each jet that isn't resting has its cue's
// number and a shot word. If the asks are the same as in the tick before, the valves won't be
// settled again, and `allowed` has what they were allowed.
pub data State { words: List<u32>, allowed: List<Openings>? = none }

// Every valve is shut.
pub fn State.at_rest(leans: [Int]) -> State {
  State { words: leans.map(lean => jet_word(0, lean, resting, 0)), allowed: [] }
}

// Whether every jet is resting with its valve shut, so that nothing will move until a shot is due.
pub fn State.is_at_rest(self) -> Bool {
  @allowed == some([]) and @words.all(word => valve_in(word) == 0 and phase_in(word) == resting)
}

// A jet word has the valve in its lowest bits, and the other fields from these bits up.
const motor_bits = 14
const swivel_bit = motor_bits
const given_way_bit = swivel_bit + motor_bits
const phase_bit = given_way_bit + 1

pub fn jet_word(valve: Opening, swivel: Lean, phase: Int, has_given_way: Int) -> u32 {
  claim valve_in(result) == valve and swivel_in(result) == swivel

  motors = valve | ((swivel + max_lean) << swivel_bit)
  u32(motors | (has_given_way << given_way_bit) | (phase << phase_bit))
}

pub inline fn valve_in(word: u32) -> Int { word % (1 << motor_bits) }

pub inline fn swivel_in(word: u32) -> Int { Int(word >> swivel_bit) % (1 << motor_bits) - max_lean }

pub inline fn has_given_way_in(word: u32) -> Int { (word >> given_way_bit) % 2 }

pub inline fn phase_in(word: u32) -> Int { word >> phase_bit }

// Whether a word has a jet's valve and swivel where its pilot does.
pub spec fn is_word_for(word: u32, pilots: [Pilots], seat: Seat) -> Bool {
  seat.bank < pilots.size
    and valve_in(word) == pilots[seat.bank].valve[seat.lane]
    and swivel_in(word) == pilots[seat.bank].swivel[seat.lane]
}

// A shot word has the ticks since a shot began, and whether it's patient.
pub inline fn shot_word(age: Int, is_patient: Int) -> u32 { u32(age * 2 + is_patient) }

pub inline fn age_in(word: u32) -> Int { word / 2 }

pub inline fn is_patient_in(word: u32) -> Bool { word % 2 == 1 }
