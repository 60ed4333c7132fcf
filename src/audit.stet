// Looks over a whole franchise for rules that don't do what their authors wrote.
import io
import ./calendar { Date }
import ./files { BadFile, all_authors, load_franchise, load_rules, stray_files }
import ./franchise { Franchise }
import ./outlook { Outlook }
import ./rulebook { Rulebook }
import ./rules { Author, NeedsDate, Rule }

// Returns a line for each problem. A file that can't be used only hides the branches that need it.
pub fn audit(folder: io.Folder, from: Date?) -> List<Text> {
  franchise = load_franchise(folder)
  authors = all_authors(franchise)

  // Each is listed once, though one bad folder fails the same way for every file in it.
  var problems = Set<Text>()
  add_strays(edit problems, folder, authors)
  rulebook = read_rulebook(edit problems, folder, franchise, authors, from)
  add_branch_problems(edit problems, franchise, rulebook, from)
  problems.into_list()
}

fn add_strays(edit problems: Set<Text>, folder: io.Folder, authors: [Author]) {
  strays = stray_files(folder, authors, failure => problems.add(failure.unquoted()))
  for file in strays {
    problems.add("{file}: never read, as it isn't the file of any branch's region or owner")
  }
}

// Adds what's wrong with each author's file as it goes, and stops at the first that needs a date.
fn read_rulebook(
  edit problems: Set<Text>,
  folder: io.Folder,
  franchise: Franchise,
  authors: [Author],
  from: Date?,
) -> Rulebook {
  var rulebook = Rulebook.new()
  for author in authors {
    rules = load_rules(folder, franchise, author) catch e {
      problems.add(match e {
        BadFile(bad) => bad.message()
        io.Error(failure) => failure.unquoted()
      })

      continue
    }

    if from is none { refuse_dated(rules, franchise) }
    problems.extend(rules.filter_map(rule => why_useless(rule, franchise)))
    rulebook.add(author, rules)
  }

  rulebook
}

// A rule for someone else's branch counts for nothing, and so needs no date.
fn refuse_dated(rules: [Rule], franchise: Franchise) {
  for rule in rules {
    if rule.selector.days.is_dated() and others_branch(rule, franchise) is none {
      fail NeedsDate { location: rule.location() }
    }
  }
}

fn why_useless(rule: Rule, franchise: Franchise) -> Text? {
  if others_branch(rule, franchise) is some(name) {
    "{rule.location()}: {rule.author.text()} has no say over {name}"
  } else if not franchise.items.any(item => rule.selects(item)) {
    "{rule.location()}: selects no item"
  } else {
    none
  }
}

// The branch that the rule names, if its author has no say over it.
fn others_branch(rule: Rule, franchise: Franchise) -> Text? {
  name = try rule.selector.branch
  if rule.author.governs(franchise.branches[name]) { none } else { name }
}

fn add_branch_problems(
  edit problems: Set<Text>,
  franchise: Franchise,
  rulebook: Rulebook,
  from: Date?,
) {
  var outlook = Outlook.new(rulebook.rules, from)
  for _, branch in franchise.branches {
    positions = rulebook.positions_for(branch) else continue
    for item in franchise.items {
      for line in outlook.problem_lines(positions, branch, item) {
        problems.add("{branch.name}: {line}")
      }
    }
  }
}
