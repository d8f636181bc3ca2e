// The command: reads a chart, searches, and prints the answer. It never writes to a file.
import cli
import io
import system
import unicode
import ./chart
import ./hotel { Group, Hotel, Request }
import ./inquiry { Inquiry }
import ./report
import ./search { Outcome }
import ./wants

const steps_per_effort = 1_000_000
const bad_input: u8 = 2
const lost_output: u8 = 4

// The upper bound only keeps the number of steps within an Int.
type Effort = Int where 1 <= it <= 1_000_000_000

// Moves future stays between the rooms of a hotel's chart, to fit in a new group.
data Options {
  chart: cli.FileOrDash,  // the room chart, or - for standard input
  today: Text,            // today's date on the chart, such as 11May. Earlier arrivals never move
  group: Text,            // the new group's name
  rooms: Text,            // how many rooms it wants, or on a chart with types, "2 quad, 1 double"
  arrive: Text,           // the day that it arrives
  depart: Text,           // the day that it leaves
  one_floor: Bool,        // keep all of its rooms on one floor
  max_moves: Text?,       // the most stays that may change rooms, 0 or more. No cap by default
  effort: Effort = 1000,  // the search's limit, in millions of steps
}

Options is cli.Cli {
  chart as "CHART",
  today as "--today DATE",
  group as "--group NAME",
  rooms as "--rooms ROOMS",
  arrive as "--arrive DATE",
  depart as "--depart DATE",
  max_moves as "--max-moves N"
}

table exit_code(outcome: Outcome) -> u8 {
  :fits(_, _)                                 => 0
  :short(_) or :blocked or :over_cap(_, _, _) => 1
  :undecided or :maybe_over_cap(_, _)         => 3
}

fn Options.inquiry(self) -> Inquiry {
  Inquiry {
    name: @group,
    rooms: @rooms,
    arrival: @arrive,
    departure: @depart,
    today: @today,
    is_one_floor: @one_floor,
    max_moves: @max_moves,
  }
}

spec fn is_request_of(options: Options, hotel: Hotel, request: Request) -> Bool {
  request.group == Group { name: unicode.trim(options.group), is_one_floor: options.one_floor }
    and wants.are_listed(hotel, request.wants, options.rooms)
    and inquiry.is_day(hotel, request.today, options.today)
    and inquiry.is_day(hotel, request.span.arrival, options.arrive)
    and inquiry.is_day(hotel, request.span.departure, options.depart)
    and inquiry.is_cap(request.max_moves, options.max_moves)
}

fn complain(code: u8, message: Str) -> u8 {
  io.report(code, "untangle: {system.unquoted_line(message)}")
}

fn main() -> u8 {
  // The whole output is the checked report on the chart that was read, so nothing bypasses a check.
  claim search.fit never called or result == lost_output or any chart.read(_) returned given {
    any search.fit(searched, asked, _) returned found {
      searched == given.hotel
        and result == exit_code(found)
        and io.printed() == report.render(given, asked, found).bytes
    }
  }

  // The search is asked for what the options say.
  claim before search.fit(searched, asked, _) {
    any cli.read<Options>(_) returned typed { is_request_of(typed, searched, asked) }
  }

  claim before io.with_stdout(_) { search.fit called }
  claim never uses Stdout except [io.with_stdout, cli.read, cli.report]

  options = cli.read<Options>("untangle") catch e { return cli.report(e) }
  bytes = io.reader_or_stdin(options.chart.path()).read_all() catch e {
    return complain(bad_input, "{e}")
  }

  text = bytes.utf8() else return complain(bad_input, "the chart isn't UTF-8")
  original = chart.read(text) catch e {
    place = if e.line_number is some(number) { "line {number}: " } else { "" }
    return complain(bad_input, place + e.message)
  }

  request = options.inquiry().to_request(original.hotel) catch e {
    return complain(bad_input, e.message)
  }

  outcome = search.fit(original.hotel, request, options.effort * steps_per_effort)
  io.with_stdout(add => add(report.render(original, request, outcome))) catch e {
    return complain(lost_output, "the output is incomplete: {e}")
  }

  exit_code(outcome)
}
