// mobile [--example] [PLAN]
//
// Reads a plan for a hanging mobile, and prints where to drill its rods.
import cli
import io
import system
import ./design
import ./entries { Mistake }
import ./plan
import ./refusals { NoDesign }
import ./rules
import ./sheet
import ./strings { NoStrings }

// No drilling list is written for a mobile that breaks a rule.
claim before sheet.write(wanted, top, _) { rules.are_kept(:arm(top), wanted.limits) }

// Nor for one that has a counterweight on a rod that could do without.
claim before sheet.write(wanted, top, _) {
  rules.has_no_needless_counterweight(:arm(top), wanted.limits)
}

// Nor for any mobile but the one in the plan that was read.
claim before sheet.write(wanted, top, _) {
  last plan.read returned wanted and rules.is_as_planned(top, wanted)
}

// Nor with strings that break a rule, or hang lower than the rules and the rounding call for, nor
// without those asked for.
claim before sheet.write(wanted, _, worked_out) {
  if worked_out is some(hanging) { hanging.is_right_for(wanted) } else { wanted.strings is none }
}

// What's printed is the example or that list, unchanged. Only --help is printed in another way.
claim before print(text) {
  text == example_plan or (last sheet.write returned list and text == list.bytes)
}

claim never uses Stdout except [print, cli.read, cli.report]

// Prints where to drill the rods of a hanging mobile, so that each one balances.
data Options {
  plan: cli.File?,  // the plan, which is read from standard input if it's left out
  example: Bool,    // print a plan to start from
} where not (example and plan is not none), "--example doesn't take a plan"

Options is cli.Cli { plan as "PLAN" }

const example_plan: [u8] = embed "../examples/birds.txt"

const cannot_be_made: u8 = 1
const bad_input: u8 = 2
const output_lost: u8 = 3

// The whole job, but for reading and printing. The tests of random plans call this directly.
pub fn drilling_list(input: [u8]) -> Text {
  text = input.utf8()
    else fail Mistake { line: none, message: "the plan has to be saved as plain text, in UTF-8" }

  wanted = plan.read(text)
  top = design.design(wanted)
  sheet.write(wanted, top, strings.hang(wanted))
}

fn report(exit_code: u8, message: Str) -> u8 {
  io.report(exit_code, "mobile: {system.unquoted_line(message)}")
}

fn print(text: [u8]) -> u8 {
  io.with_stdout(add => add(text)) catch e {
    return report(output_lost, "the output is incomplete: {e}")
  }

  0
}

pub fn main() -> u8 {
  options = cli.read<Options>("mobile") catch e { return cli.report(e) }
  if options.example { return print(example_plan) }

  input = io.reader_or_stdin(options.plan?.path()).read_all() catch e {
    return report(bad_input, "{e}")
  }

  list = drilling_list(input) catch e {
    return match e {
      Mistake(mistake) => report(bad_input, mistake.explain())
      NoDesign(reason) => report(cannot_be_made, reason.explain())
      NoStrings(reason) => report(cannot_be_made, reason.explain())
    }
  }

  print(list)
}
