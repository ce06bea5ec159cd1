// The command: reads a budget, and prints its plan.
import cli
import io
import system
import ./budget_file
import ./planner
import ./report
import ./search { Width }

// Shares coming paychecks among relatives' needs. Reads a budget in JSON from FILE or standard
// input.
data Options {
  file: cli.File?,
  width: Width = planner.default_width,  // weigh N ways of combining transfers at once
}

Options is cli.Cli { file as "FILE", width as "--width N" }

fn main() -> u8 {
  claim before planner.make_plan(planned, width) {
    last budget_file.read returned entered
      and identical(planned, entered)
      and last cli.read<Options> returned chosen
      and width == chosen.width
  }

  // What's printed is the plan's report, and the warning if the search was cut short.
  claim before io.write_stdout(output) {
    last planner.make_plan returned made
      and last report.text(shown) returned body
      and identical(shown, made.plan)
      and output == if made.is_exhaustive { body.bytes } else { "{body}\n{cut_short_note}\n".bytes }
  }

  options = cli.read<Options>("sendhome") catch e { return cli.report(e) }
  source = io.reader_or_stdin(options.file?.path()).read_all() catch e {
    return io.report(2, "sendhome: {e}")
  }

  budget = budget_file.read(source) catch e {
    return io.report(1, "sendhome: {system.unquoted_line(e.message)}")
  }

  proposal = planner.make_plan(budget, options.width)
  var text = report.text(proposal.plan)
  if not proposal.is_exhaustive { text += "\n{cut_short_note}\n" }
  io.write_stdout(text) catch e { return io.report(3, "sendhome: output was lost: {e}") }

  0
}

const cut_short_note = """
  There were too many ways to combine transfers to try them all. Every promise above holds, but
  a larger --width might save on fees and meet more.
  """
