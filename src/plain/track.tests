// The plain version of ../track.stet, which the tests compare it with.
//
// The commands for one motor: a valve or a swivel.
import ../show { Step }

pub data Command { tick: Int, value: Int }

// A motor starts at 0, and stays where its last command left it.
pub type Track { pub readonly step: Step, pub readonly commands: List<Command> }

pub fn Track.new(step: Step) -> Track { Track { step, commands: [] } }

pub fn Track.value(self) -> Int { @commands.last()?.value else 0 }

// Moves as near to the target as one step allows.
pub fn Track.move_toward(edit self, tick: Int, target: Int) {
  require if @commands.last() is some(last) { last.tick < tick }

  now = @value()
  value = target.clamp(now - @step, now + @step)
  if value != now { @commands.push(Command { tick, value }) }
}

// A place in a track that's being played.
pub type Playhead { next: Size = 0, pub readonly value: Int = 0 }

pub fn Playhead.new() -> Playhead { Playhead {} }

// Obeys the commands up to and including a tick, and returns where that leaves the motor.
pub fn Playhead.play_to(edit self, track: Track, tick: Int) -> Int {
  while track.commands.get(@next) is some(command) and command.tick <= tick {
    @value = command.value
    @next += 1
  }

  @value
}
