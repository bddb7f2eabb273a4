// Reads the command line and the plan, prints a report, and exits with a code for its verdict.
import cli
import io
import system
import ./invented
import ./layout
import ./limits { Verdict }
import ./older { StripCount }
import ./plan { Plan }
import ./report
import ./study
import ./sweep
import ./tanks

// **Every report says that it's for study only,** and nothing but help is printed any other way.
claim before io.write_stdout(text) {
  text.starts_with("For study only.") or text.starts_with("# For study only.")
}

claim never uses Stdout except [io.write_stdout, cli.read, cli.report]

// **Nothing that Rust says about a tank is used unchecked,** since only the check may ask it.
claim never uses older.Older.tank_contents except [tanks.Reading.take_at]

// Works out a ship's righting curve for a loading plan. For study only.
type Command =
  | check(plan: cli.File, Check)  // judge a plan by its limits, using both methods
  // run both methods on many invented loads, with a plan's ship, openings and limits
  | compare(plan: cli.File, Compare)
  | invent(plan: cli.File, number: Count, Invent)  // print one of those loads, as a plan

type Count = Size where it >= 1

data Check {
  step: report.Step = 5,                    // degrees between the curve's rows
  strips: StripCount = study.usual_strips,  // strips to a section, for the older method
}

data Compare {
  loads: Count = 200,  // how many loads to invent
  seed: Int = 1,  // chooses the series of loads
  step: report.Step = 5,  // degrees between rows, besides those where the curves part
  strips: StripCount = study.usual_strips,  // strips to a section, for the older method
}

data Invent {
  seed: Int = 1,  // chooses the series of loads
}

Command is cli.Cli
Compare is cli.Cli { step as "--step DEGREES" }
Invent is cli.Cli
Check is cli.Cli { step as "--step DEGREES" }

table Exit    | code: u8 {
  ok          | 0
  miss        | 1
  refused     | 2
  disagree    | 3
  wrong_rust  | 4
  output_lost | 5
}

data Answer { text: Text, exit: Exit }

// The exit codes that README.md promises for a verdict.
spec fn is_code_for(code: u8, verdict: Verdict) -> Bool {
  match verdict {
    :pass => code == 0
    :miss => code == 1
    :only_clipping_passes | :only_strips_pass => code == 3
  }
}

fn exit_for(verdict: Verdict) -> Exit {
  claim is_code_for(result.code, verdict)

  match verdict {
    :pass => :ok
    :miss => :miss
    :only_clipping_passes | :only_strips_pass => :disagree
  }
}

fn read_plan(file: cli.File) -> Plan {
  claim if succeeds {
    any io.read_text(path) returned text {
      path == file.path()
        and any plan.parse(parsed) returned given { parsed == text and identical(given, result) }
    }
  }

  plan.parse(io.read_text(file.path()))
}

fn compare(given: Plan, options: Compare) -> Answer {
  Compare { loads, seed, step, strips } = options
  swept = sweep.run(given, loads, seed, strips)
  heading = "Clipping against {strips} strips to a section, for the {given.ship.name}, on loads 1 to {loads} of seed {seed}."
  Answer {
    text: swept.write(heading, step),
    exit: if swept.methods_agree() { :ok } else { :disagree },
  }
}

fn answer(command: Command) -> Answer {
  match command {
    :check(file, options) => {
      found = study.run(read_plan(file), options.strips)
      Answer { text: report.write(found, options.step), exit: exit_for(found.verdict()) }
    }
    :compare(file, options) => compare(read_plan(file), options)
    :invent(file, number, options) => {
      made = invented.load(read_plan(file), options.seed, number)
      Answer { text: "# {layout.notice}\n{made.lines()}", exit: :ok }
    }
  }
}

fn complain(exit: Exit, message: Str) -> u8 {
  io.report(exit.code, "righting: {system.unquoted_line(message)}")
}

// Says that this plan was read from this file.
spec fn was_read(file: cli.File, given: Plan) -> Bool {
  any read_plan(from) returned parsed { identical(from, file) and identical(parsed, given) }
}

// Says that the file's plan was worked out, and that its verdict was both printed and exited with.
spec fn gave_verdict(file: cli.File, options: Check, code: u8) -> Bool {
  any study.run(given, strips) returned found {
    was_read(file, given)
      and strips == options.strips
      and study.has_fair_verdict(found, given.limits)
      and is_code_for(code, found.verdict())
      and io.printed() is some(text)
      and report.ends_in(text, found.verdict())
  }
}

// Says that the loads asked for were compared, and that any dispute was both printed and exited
// with.
spec fn gave_comparison(file: cli.File, options: Compare, code: u8) -> Bool {
  any sweep.run(given, loads, seed, strips) returned swept {
    was_read(file, given)
      and (loads, seed, strips) == (options.loads, options.seed, options.strips)
      and code == (if swept.methods_agree() { 0 } else { 3 })
      and io.printed() is some(text)
      and swept.is_told_in(text)
  }
}

fn main() -> u8 {
  // The codes 0, 1 and 3 always stand for the results, and never for an error.
  claim if result is 0 | 1 | 3 {
    any cli.read<Command> returned command {
      match command {
        :check(file, options) => gave_verdict(file, options, result)
        :compare(file, options) => gave_comparison(file, options, result)
        :invent(file, _, _) => result == 0 and read_plan(file) returned _
      }
    }
  }

  // Whatever the command, a split verdict on any load that it works out is never hidden.
  claim if result is 0 | 1 {
    every study.run returned found { not found.is_split() }
  }

  command = cli.read<Command>("righting") catch e { return cli.report(e) }
  done = answer(command) catch e {
    return match e {
      io.Error(problem) => complain(:refused, problem.unquoted())
      plan.Mistake(mistake) => complain(:refused, mistake.message)
      tanks.OutsideTable(outside) => complain(
        :refused,
        "the sounding of {outside.metres} m is outside the table for {outside.tank}, which runs from 0 to {outside.depth} m",
      )
      tanks.WrongAnswer(wrong) =>
        complain(:wrong_rust, "the older module's table for {wrong.tank} {wrong.fault.description}")
      study.WrongStrips(wrong) => complain(
        :wrong_rust,
        "the older module's strips give an impossible answer at {wrong.angle} degrees",
      )
    }
  }

  io.write_stdout(done.text) catch e {
    return complain(:output_lost, "the report is incomplete: {e}")
  }

  done.exit.code
}
