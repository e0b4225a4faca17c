// reach [--span CM] [FILE]
//
// Reads a climbing route, and prints the smallest arm span that finishes it, with the moves.
// With a span, it also says whether that climber finishes.
import cli
import io
import system
import tasks
import ./climber { Climber }
import ./report
import ./route_file
import ./shared_spots
import ./solution
import ./verdict

// Finds the smallest arm span that finishes a climbing route, and the moves to do it.
//
// FILE, or else standard input, has these lines, with lengths in centimeters:
//
//     panel NAME at X Y Z [tilt DEGREES] [turn DEGREES]
//     panel NAME on OTHER ACROSS UP [tilt DEGREES] [turn DEGREES]
//     hold NAME ACROSS UP [single]
//     start LEFT_HOLD RIGHT_HOLD
//     finish LEFT_HOLD RIGHT_HOLD
//
// A panel that's on OTHER, a panel on an earlier line, has its origin where a hold at ACROSS UP
// would be on OTHER. Its tilt and turn are its own, and are 0 if left out.
//
// With --span, it says whether a climber with that arm span finishes, names the holds out of their
// reach, and marks each stretch that's too wide.
//
// It exits with 0 for an answer, 1 if no span finishes the route, 2 for a mistake in the input or
// the command line, 3 if output was lost, and 4 if the climber in --span can't finish.
data Options {
  file: cli.FileOrDash?,
  climber: Climber?,  // the climber's arm span, from 0 to 1000000, with up to three decimals
}

Options is cli.Cli { file as "FILE", climber as "--span CM" }

table Exit    | code: u8 {
  answered    | 0
  impossible  | 1
  bad_input   | 2
  output_lost | 3
  falls_short | 4
}

fn read_input(file: cli.FileOrDash?) -> List<u8> { io.reader_or_stdin(file?.path()).read_all() }

// Prints the message on standard error, with any control characters escaped.
fn stop(exit: Exit, message: Str) -> u8 {
  io.report(exit.code, "reach: {system.unquoted_line(message)}")
}

fn stop_as_impossible() -> u8 { stop(:impossible, "no arm span can finish this route") }

// This doesn't use the log, which would cut a long line short. A write that fails is ignored.
fn warn(message: Str) { io.print_error("reach: warning: {message}") }

fn print_answer(exit: Exit, text: Str) -> u8 {
  io.with_stdout(print => print(text)) catch e {
    return stop(:output_lost, "the output is incomplete: {e.text()}")
  }

  exit.code
}

fn help_text(request: cli.Error) -> Text { request.help.map(line => "{line}\n").join("") }

fn main() -> u8 {
  // What's solved is the route in the whole input, and what's reported is that route's solution.
  claim before route_file.parse(text) {
    any read_input(_) returned input { text.bytes == input }
  }

  claim before solution.solve(route) {
    any route_file.parse(_) returned read { identical(read, route) }
  }

  claim before report.describe(route, found) {
    any solution.solve(solved) returned answer { identical(solved, route) and answer == found }
  }

  // The same goes for a verdict, which is for the climber on the command line if there is one.
  claim before verdict.check(route, climber) {
    (any route_file.parse(_) returned read { identical(read, route) })
      and any cli.read<Options> returned given { given.climber == climber }
  }

  claim before solution.solve(_) {
    any cli.read<Options> returned given { given.climber is none }
  }

  claim before report.describe_verdict(route, found) {
    any verdict.check(checked, _) returned answer { identical(checked, route) and answer == found }
  }

  // Each route that's read is looked over for shared spots, and each of those gets one warning.
  claim before shared_spots.find(holds) {
    any route_file.parse(_) returned read { read.holds == holds }
  }

  claim after route_file.parse(_) returned _ { shared_spots.find returned _ }
  claim every shared_spots.find(_) returned groups { warn.calls.size == groups.size }
  claim before warn(message) {
    any report.describe_shared_spot(_) returned text { text == message }
  }

  claim before report.describe_shared_spot(holds) {
    any shared_spots.find(_) returned groups {
      groups.get(warn.calls.size) is some(next) and next == holds
    }
  }

  // Main chooses every exit code, from these five.
  claim tasks.Exit.quit never called
  claim result <= 4

  // 0 means that the help or the whole report was printed, and that any climber finishes.
  claim before help_text(request) { request.reason is :help }
  claim if result == 0 { io.with_stdout returned _ }
  claim if result == 0 {
    (any help_text(_) returned text { io.printed() == text.bytes })
      or (any report.describe(_, _) returned text { io.printed() == text.bytes })
      or any report.describe_verdict(_, found) returned text {
        io.printed() == text.bytes and found.outcome is :finishes(_)
      }
  }

  // 1 means impossible.
  claim (result == 1) == (solution.solve returned none or verdict.check returned none)

  // 2 means a mistake in the command line or the input, so a route that's read is never refused.
  claim if route_file.parse failed _ { result == 2 }
  claim if result == 2 {
    cli.read failed _
      or read_input failed _
      or (any read_input(_) returned input { input.utf8() is none })
      or route_file.parse failed _
  }

  // 3 means that output was lost.
  claim (result == 3) == (io.with_stdout failed _)

  // 4 means that the whole report was printed, and that the climber can't finish.
  claim if result == 4 {
    io.with_stdout returned _ and any report.describe_verdict(_, found) returned text {
      io.printed() == text.bytes and found.outcome is :falls_short(_, _)
    }
  }

  options = cli.read<Options>("reach", reject_repeats: true, prints_help: false) catch e {
    return if e.reason is :help { print_answer(:answered, help_text(e)) } else { cli.report(e) }
  }

  input = read_input(options.file) catch e { return stop(:bad_input, "{e}") }
  text = input.utf8() else return stop(:bad_input, "the input isn't UTF-8 text")
  route = route_file.parse(text) catch mistake {
    place = if mistake.line_number is some(number) { "line {number}: " } else { "" }
    return stop(:bad_input, place + mistake.message)
  }

  for holds in shared_spots.find(route.holds) { warn(report.describe_shared_spot(holds)) }

  if options.climber is some(climber) {
    found = verdict.check(route, climber) else return stop_as_impossible()
    exit: Exit = match found.outcome {
      :finishes(_) => :answered
      :falls_short(_, _) => :falls_short
    }

    return print_answer(exit, report.describe_verdict(route, found))
  }

  found = solution.solve(route) else return stop_as_impossible()
  print_answer(:answered, report.describe(route, found))
}
