// fountain HEIGHT
import cli
import ./units

// Says how long before the beat water has to leave its nozzle.
data Options { meters: Meters }
type Meters = Int where 0 <= it <= 100

Options is cli.Cli { meters as "HEIGHT" }

fn main() -> u8 {
  options = cli.read<Options>("fountain") catch e { return cli.report(e) }
  ticks = units.ticks_to_peak(units.speed_to_reach(options.meters * units.meter))
  Console.print("{units.hundredths(ticks)} s")
  0
}
