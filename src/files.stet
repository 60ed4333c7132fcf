// Reads a franchise's folder. Where a file is kept says whose rules are in it.
import io
import ./franchise { Branch, Franchise }
import ./franchise_parser { parse_franchise }
import ./rules { Author, Rule }
import ./rules_parser { parse_rules }
import ./tokens { Mistake }

const franchise_file = "franchise.menu"

pub data BadFile { file: Text, mistake: Mistake }

pub fn BadFile.message(self) -> Text { "{@file}:{@mistake.line}: {@mistake.message}" }

pub fn load_franchise(folder: io.Folder) -> Franchise {
  claim before io.Folder.read_text(_, name, _) { name == franchise_file }
  claim never uses files except [io.Folder.read_text]

  text = folder.read_text(franchise_file)
  parse_franchise(text) catch mistake { fail BadFile { file: franchise_file, mistake } }
}

// A region or an owner needn't have a file. Head office must, since its locks would be lost too.
pub fn load_rules(folder: io.Folder, franchise: Franchise, author: Author) -> List<Rule> {
  // It reads the author's own file and no other, and returns just what was parsed, as theirs.
  claim before io.Folder.read_text(_, name, _) { name == author.file() }
  claim never uses files except [io.Folder.read_text]
  claim before parse_rules(given, _, _) { io.Folder.read_text returned given }
  claim if succeeds {
    every rule in result { rule.author == author }
  }

  claim if succeeds {
    every parse_rules returned parsed { result == parsed }
  }

  // No file's mistake is passed over, and head office's locks are never lost without a word.
  claim if succeeds { parse_rules never failed }
  claim if succeeds {
    parse_rules called
      or (author is not :head_office
        and io.Folder.read_text failed io.Error { reason: :missing, .. })
  }

  text = folder.read_text(author.file()) catch e {
    if e.reason is :missing and author is not :head_office { return [] }
    fail e
  }

  parse_rules(text, author, franchise) catch mistake {
    fail BadFile { file: author.file(), mistake }
  }
}

pub fn authors_of(branch: Branch) -> List<Author> {
  [:head_office, :region(branch.region), :owner(branch.owner)]
}

// Head office comes first, even if there's no branch.
pub fn all_authors(franchise: Franchise) -> List<Author> {
  var authors = Set<Author>()
  authors.add(:head_office)
  for _, branch in franchise.branches { authors.extend(authors_of(branch)) }
  authors.into_list()
}

pub fn load_branch_rules(folder: io.Folder, franchise: Franchise, branch: Branch) -> List<Rule> {
  // Other owners' files aren't even read, so a mistake in one can't stop this branch.
  claim before load_rules(_, _, author) { author.governs(branch) }
  claim never uses files except [load_rules]

  // The rules are those of the branch's three authors, each once.
  claim if succeeds {
    any load_rules(_, _, first) returned office {
      any load_rules(_, _, second) returned region {
        any load_rules(_, _, third) returned owner {
          first is :head_office
            and second is :region(_)
            and third is :owner(_)
            and result == office + region + owner
        }
      }
    }
  }

  var rules = List<Rule>()
  for author in authors_of(branch) { rules.append(load_rules(folder, franchise, author)) }
  rules
}

// Files that look like rules but are never read, such as one with a misspelled owner or folder. A
// folder that can't be listed goes to `on_failure`, and the search carries on without it.
pub fn stray_files(folder: io.Folder, authors: [Author], on_failure: fn(io.Error)) -> List<Text> {
  // `Folder.walk` would give up on a whole folder if one name in it couldn't be looked up.
  var pending = folder.list_names(), found = List<Text>()
  while pending.pop() is some(path) {
    if is_hidden(path) { continue }
    if looks_like_rules(path) {
      found.push(path)
    } else {
      pending.append(paths_below(folder, path)) catch e { on_failure(e) }
    }
  }

  known = Set.of(authors.map(author => author.file()))
  found.filter(file => not known.has(file)).sorted()
}

const local_folders: List<Text> = ["regions", "owners"]

fn is_hidden(path: Str) -> Bool { path.starts_with(".") or path.contains("/.") }

fn looks_like_rules(path: Str) -> Bool {
  path.lower_ascii().ends_with(".rules") or local_folders.any(name => path.starts_with("{name}/"))
}

// There are none below a file, a link, or another franchise's folder, such as a backup.
fn paths_below(folder: io.Folder, path: Str) -> List<Text> {
  if folder.stat(path)?.kind != :folder { return [] }
  names = folder.list_names(path)
  if names.has(franchise_file) and not local_folders.has(path) { return [] }
  names.map(name => "{path}/{name}")
}
