// truelen [FILE]
//
// Reads a survey of a slab's photos, and prints its true lengths and ratios, or draws it.
import cli
import io
import system
import ./drawing { Zoom, draw }
import ./findings { Digits, Style }
import ./parser { parse }
import ./report { report_on }
import ./survey { Input, Problem }
import ./svg { svg_of }

// Recovers the true proportions of a flat fossil from slanted photos. FILE, or standard input, has:
//   known POINT X Y                 a reference point's position on the slab
//   unit UNIT                       those positions are true sizes, in this unit
//   length POINT POINT NUMBER UNIT  or else, one true distance
//   photo NAME                      starts a photo
//   click POINT X Y                 a point's pixel position in that photo
//   trace NAME X Y X Y ...          a line through pixels of that photo, to draw
//   bone NAME POINT POINT           a bone and its two ends
//   total NAME BONE BONE ...        two or more bones, whose lengths are added up
//   ratio BONE BONE                 a ratio to give (by default, each bone to the first)
data Options {
  file: cli.FileOrDash?,
  digits: Digits = 3,  // show N decimal places
  exact: Bool,         // show fractions and square roots in place of decimals
  svg: Bool,           // print a drawing, true to scale, in place of the report
  scale: Zoom?,        // draw at N times life-size, such as 1/4 or 2.5
}
  where not (svg and exact), "--svg can't be used with --exact",
    svg or scale is none, "--scale needs --svg"

Options is cli.Cli {
  file as "FILE", digits as "-d --digits", exact as "-e --exact", scale as "--scale N"
}

const exit_flagged: u8 = 1
const exit_refused: u8 = 2
const exit_output_lost: u8 = 3

data Output { text: Text, flags: List<Text> }

fn read_and_solve(options: Options) -> Output {
  path = if options.file is some(file) { file.path() } else { none }
  text = io.reader_or_stdin(path).read_all().into_text()
    else fail Problem { line: none, message: "the input isn't UTF-8 text" }
  Input { survey, traces } = parse(text)

  // The drawing is first, so that a wrong unit is refused without waiting for the moves.
  picture = if options.svg {
    some(svg_of(draw(survey, traces, options.scale), options.digits))
  } else {
    none
  }

  page = report_on(survey, traces, Style { digits: options.digits, is_exact: options.exact })
  Output { text: picture else page.text(), flags: page.flags }
}

fn refuse(problem: Problem) -> u8 {
  place = if problem.line is some(line) { "line {line}: " } else { "" }
  io.report(exit_refused, "truelen: {system.unquoted_line(place + problem.message)}")
}

fn main() -> u8 {
  // Unless output is lost, any flag of the report's makes the exit code 1, with or without --svg.
  claim report_on.calls.size <= 1 and svg_of.calls.size <= 1
  claim every report_on(_, _, _) returned page {
    result == if io.with_stdout failed _ { 3 } else if page.flags.is_empty() { 0 } else { 1 }
  }

  // The drawing, or else the report, is just what's printed.
  claim io.with_stdout failed _
    or svg_of called
    or every report_on(_, _, _) returned page { io.printed() == page.text().bytes }

  claim io.with_stdout failed _
    or report_on failed _
    or every svg_of(_, _) returned picture { io.printed() == picture.bytes }

  // The report is on the survey that was read, in the style that was asked for.
  claim before report_on(survey, traces, style) {
    (last parse returned parsed and parsed.survey == survey and parsed.traces == traces)
      and any cli.read<Options>(_, _, _, _, _) returned asked {
        style.digits == asked.digits and style.is_exact == asked.exact
      }
  }

  // So is the drawing, and there's one just if it was asked for.
  claim before draw(survey, traces, zoom) {
    (last parse returned parsed and parsed.survey == survey and parsed.traces == traces)
      and any cli.read<Options>(_, _, _, _, _) returned asked { asked.svg and zoom == asked.scale }
  }

  claim before svg_of(drawing, digits) {
    (last draw returned drawn and drawn == drawing)
      and any cli.read<Options>(_, _, _, _, _) returned asked { digits == asked.digits }
  }

  claim before report_on(_, _, _) {
    svg_of called or any cli.read<Options>(_, _, _, _, _) returned asked { not asked.svg }
  }

  // With valid options, there's a report or else a refusal.
  claim cli.read failed _ or report_on returned _ or result == 2

  // A survey that's refused prints nothing.
  claim if parse failed _ or draw failed _ or report_on failed _ {
    result == 2 and io.printed() == "".bytes
  }

  options = cli.read<Options>("truelen") catch e { return cli.report(e) }
  output = read_and_solve(options) catch e {
    return match e {
      Problem(problem) => refuse(problem)
      io.Error(reason) => io.report(exit_refused, "truelen: {reason}")
    }
  }

  io.with_stdout(add => add(output.text)) catch e {
    return io.report(exit_output_lost, "truelen: the output is incomplete: {e}")
  }

  if options.svg {
    for flag in output.flags { io.print_error(flag) }
  }

  if output.flags.is_empty() { 0 } else { exit_flagged }
}
