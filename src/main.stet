// The command: reads an exchange from a file or standard input, and prints the proposals.
import cli
import io
import system
import time { Date }
import zone
import ./agreed { PlanError }
import ./circles { CircleSize }
import ./exchange { InputError }
import ./planner
import ./report { Report }
import ./weekends

// Finds circles of tenants who could each move into the next one's home.
data Options {
  file: cli.File?,             // the households, as JSON (default: standard input)
  earliest: Date?,             // the first day on which anyone may move (default: tomorrow)
  max_circle: CircleSize = 4,  // the most households in a circle
  carry: cli.File?,            // an earlier plan from --json, whose circles are kept if they stand
  avoid_weekends: Bool,        // put weekend moves off to Monday if it suits all; agreed days stay
  json: Bool,                  // print JSON instead of text
}

Options is cli.Cli {
  file as "FILE",
  earliest as "--earliest DATE",
  max_circle as "--max-circle N",
  carry as "--carry PLAN"
}

// The last use of an option is the one that counts, which for --carry would lose the promises in
// the other plans. Its field isn't a List, since the help would then say that it can be repeated.
fn read_options() -> Options {
  options = cli.read<Options>("swap-circles")
  words = Env.args()
  before_operands = words[..words.find_where(word => word == "--") else words.size]
  if before_operands.count(word => word == "--carry" or word.starts_with("--carry=")) > 1 {
    fail cli.invalid("swap-circles", "--carry can only be given once")
  }

  options
}

fn tomorrow() -> Date {
  today = zone.local(system.time_zone()).to_local(Clock.now()).date
  today.plus_days(1) else panic("the clock is before the year 10000")
}

fn run(options: Options) -> Text {
  earliest = options.earliest else tomorrow()
  reader = io.reader_or_stdin(options.file?.path())
  listed = exchange.parse(reader.read_all())
  listed.check_waits(earliest)

  // The plan is read last, so that mistakes in the households are reported first.
  agreements = options.carry.map(file => {
    agreed.outstanding(agreed.parse(io.read(file.path())), listed, earliest)
  })

  usual = planner.propose(listed, earliest, options.max_circle, agreements: agreements else [])
  outcome = if options.avoid_weekends { weekends.avoid(usual, agreements else []) } else { usual }
  proposals = Report(outcome, agreements)
  if options.json { proposals.to_json() } else { proposals.to_text() }
}

// Prints the message on standard error, with any control characters escaped, and returns the code.
fn report_error(exit_code: u8, message: Str) -> u8 {
  io.report(exit_code, "swap-circles: {system.unquoted_line(message)}")
}

fn main() -> u8 {
  options = read_options() catch e { return cli.report(e) }
  output = run(options) catch e {
    return match e {
      InputError(mistake) => report_error(1, mistake.message())
      PlanError(fault) => report_error(1, fault.message())
      io.Error(reason) => report_error(2, "{reason}")
      zone.UnknownZone(reason) => report_error(2, "{reason}")
    }
  }

  io.with_stdout(add => add(output)) catch e {
    return report_error(3, "the output is incomplete: {e}")
  }

  0
}
