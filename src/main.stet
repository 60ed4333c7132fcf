// The command line, and what's printed.
import cli
import io
import printf
import system
import ./audit { audit }
import ./calendar { Date, date_wanted, parse_date }
import ./explanation { explanation_lines }
import ./files { BadFile, load_branch_rules, load_franchise }
import ./franchise { Branch, Franchise, Item }
import ./hours { Window, all_day, parse_minute }
import ./menu { menu_lines }
import ./rules { NeedsDate, Rule, first_dated }

// Settles each franchise branch's menu from the rules in FOLDER.
data Options { command: Command }

type Command =
  | menu(folder: cli.File, branch: Text, When)  // print a branch's menu
  | explain(folder: cli.File, branch: Text, item: Text, When)  // show the rules that won and lost
  | check(folder: cli.File, Dates)  // list the problems in every file and at every branch

data When {
  at: Text?,  // a time (12:30), hours (11:00-14:00) or a period (lunch); all day if left out
  on: Text?,  // a date (2027-03-06); needed if any of the branch's rules is dated
}

data Dates {
  from: Text?,  // the first date to cover (2027-03-06); needed if any rule is dated
}

Options is cli.Cli { command as "COMMAND" }
When is cli.Cli { at as "--at WHEN", on as "--on DATE" }
Dates is cli.Cli { from as "--from DATE" }

fn Command.date_option(self) -> Str {
  match self {
    :menu(_, _, _) | :explain(_, _, _, _) => "--on"
    :check(_, _) => "--from"
  }
}

// The command line has a bad date or time, or names something that the franchise doesn't have.
type BadArgument { message: Text }

fn read_date(option: Str, given: Text?) -> Date? {
  text = try given
  parse_date(text) else fail BadArgument { message: "{option} takes {date_wanted}, not {text}" }
}

fn find_branch(franchise: Franchise, name: Str) -> Branch {
  franchise.branches.get(name) else fail BadArgument { message: "there's no branch {name}" }
}

fn find_hours(franchise: Franchise, when: When) -> Window {
  text = when.at else return all_day
  if parse_minute(text) is some(start) { return Window { start, length: 1 } }
  franchise.window(text) else fail BadArgument {
    message: "--at takes a time such as 09:30, hours such as 11:00-14:00 or a period, not {text}",
  }
}

fn find_item(franchise: Franchise, name: Str) -> Item {
  franchise.items.first_where(item => item.name == name)
    else fail BadArgument { message: "there's no item {name}" }
}

// All that a question about one branch needs.
data Query { franchise: Franchise, branch: Branch, date: Date?, hours: Window, rules: List<Rule> }

fn load_query(path: Path, branch_name: Str, when: When) -> Query {
  // No rules are read but those of the branch that's asked about, and all of those are kept.
  claim never uses files except [io.Folder.open_to_read, load_franchise, load_branch_rules]
  claim load_branch_rules.calls.size <= 1
  claim if succeeds { result.franchise.branches.get(branch_name) == result.branch }
  claim if succeeds {
    any load_branch_rules(_, _, loaded_for) returned loaded {
      loaded_for == result.branch and loaded == result.rules
    }
  }

  // A date is only left out if it can't matter.
  claim if succeeds and result.date is none { first_dated(result.rules, result.branch) is none }

  date = read_date("--on", when.on)
  folder = io.Folder.open_to_read(path)
  franchise = load_franchise(folder)
  branch = find_branch(franchise, branch_name)
  hours = find_hours(franchise, when)
  rules = load_branch_rules(folder, franchise, branch)
  if date is none and first_dated(rules, branch) is some(rule) {
    fail NeedsDate { location: rule.location() }
  }

  Query { franchise, branch, date, hours, rules }
}

data Report { lines: List<Text>, exit_code: u8 = 0 }

fn run(command: Command) -> Report {
  match command {
    :menu(folder, branch, when) => {
      query = load_query(folder.path(), branch, when)
      lines = menu_lines(query.franchise, query.rules, query.branch, query.date, query.hours)
      Report { lines }
    }
    :explain(folder, branch, item_name, when) => {
      query = load_query(folder.path(), branch, when)
      item = find_item(query.franchise, item_name)
      Report { lines: explanation_lines(query.rules, query.branch, item, query.date, query.hours) }
    }
    :check(folder, dates) => {
      from = read_date("--from", dates.from)
      lines = audit(io.Folder.open_to_read(folder.path()), from)
      if lines.is_empty() {
        Report { lines: ["no problems"] }
      } else {
        Report { lines, exit_code: 1 }
      }
    }
  }
}

// The lines quote other people's files, so they mustn't be able to control the terminal.
fn print_lines(lines: [Text]) {
  io.with_stdout(add => for line in lines { add("{printf.replace_control_chars(line)}\n") })
}

fn report_error(exit_code: u8, message: Str) -> u8 {
  io.report(exit_code, "cascade: {system.unquoted_line(message)}")
}

fn main() -> u8 {
  options = cli.read<Options>("cascade") catch e { return cli.report(e) }
  report = run(options.command) catch e {
    return match e {
      BadFile(bad) => report_error(1, bad.message())
      BadArgument(bad) => report_error(2, bad.message)
      NeedsDate(dated) => report_error(2, dated.message(options.command.date_option()))
      io.Error(failure) => report_error(2, failure.unquoted())
    }
  }

  print_lines(report.lines) catch e {
    return report_error(3, "the output is incomplete: {e.unquoted()}")
  }

  report.exit_code
}
