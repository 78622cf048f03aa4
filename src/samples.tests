// Fountains for the other modules' tests.
import ./show { Show }
import ./show_file

pub fn parse(text: Str) -> Show {
  show_file.parse(text) catch mistake { panic("line {mistake.line}: {mistake.message}") }
}

// Three jets that share a trunk. The pump can lift any two of them to 8 m, but not all three.
pub const trio = """
  tempo 60
  basin 1000
  pump main head=12 flow=12
  pipe trunk from=main length=6 bore=50
  pipe branch from=trunk length=3 bore=40
  jet star from=trunk x=0 nozzle=16 delay=0.2 featured
  jet left from=branch x=-2 nozzle=16 delay=0.1
  jet right from=branch x=2 nozzle=16
  """

pub fn trio_with(cues: Str) -> Show { parse("{trio}\n{cues}") }
