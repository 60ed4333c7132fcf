// Looks over a whole franchise for rules that don't do what their authors wrote.
import io
import ./calendar { Date }
import ./files { BadFile, authors_of, load_franchise, load_rules, stray_files }
import ./franchise { Branch }
import ./outlook { Outlook }
import ./rules { Author, NeedsDate, Rule }

// Returns a line for each problem. A file that can't be used only hides the branches that need it.
pub fn audit(folder: io.Folder, from: Date?) -> List<Text> {
  franchise = load_franchise(folder)
  var authors = Set<Author>()
  authors.add(:head_office)
  for _, branch in franchise.branches { authors.extend(authors_of(branch)) }

  // Each is listed once, though one bad folder fails the same way for every file in it.
  var findings = Set<Text>()
  strays = stray_files(folder, authors.keys(), failure => findings.add(failure.unquoted()))
  for file in strays {
    findings.add("{file}: never read, as it isn't the file of any branch's region or owner")
  }

  var all_rules = List<Rule>(), positions_by_author = Map<Author, List<Size>>()
  for author in authors {
    rules = load_rules(folder, franchise, author) catch e {
      findings.add(match e {
        BadFile(bad) => bad.message()
        io.Error(failure) => failure.unquoted()
      })

      continue
    }

    for rule in rules {
      if rule.selector.branch is some(name) and not author.governs(franchise.branches[name]) {
        findings.add("{rule.location()}: {author.text()} has no say over {name}")
        continue
      }

      if from is none and rule.selector.days.is_dated() {
        fail NeedsDate { location: rule.location() }
      }

      if not franchise.items.any(item => rule.selects(item)) {
        findings.add("{rule.location()}: selects no item")
      }
    }

    positions_by_author[author] = List.filled_by(rules.size, at => Size(all_rules.size + at))
    all_rules.append(rules)
  }

  var outlook = Outlook.new(all_rules, from)
  for _, branch in franchise.branches {
    positions = branch_positions(all_rules, positions_by_author, branch) else continue
    lines = franchise.items.flat_map(item => outlook.problems(positions, branch, item))
    findings.extend(lines.map(problem => "{branch.name}: {problem}"))
  }

  findings.into_list()
}

// Where the branch's rules are among them all, or none if one of its files couldn't be used.
fn branch_positions(
  rules: [Rule],
  positions_by_author: Map<Author, List<Size>>,
  branch: Branch,
) -> List<Size>? {
  var positions = List<Size>()
  for author in authors_of(branch) {
    for at in try positions_by_author.get(author) {
      if rules[at].reaches(branch) { positions.push(at) }
    }
  }

  positions
}
