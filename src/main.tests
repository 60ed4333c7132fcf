// What the tests in scenes/ share. Each `with_` function puts a franchise in the folder f of a
// simulated machine, where the scene then runs the real main.
import server/scenarios { CommandResult, write_file }
import ./model { Draft, Writer, file_text, franchise_text }

pub fn printed(text: Str, exit_code: u8 = 0) -> CommandResult {
  CommandResult { exit_code, stdout: "{text}\n" }
}

pub fn refused(exit_code: u8, message: Str) -> CommandResult {
  CommandResult { exit_code, stderr: "cascade: {message}\n" }
}

const example = embed "../example/"

// The project's own example.
pub fn with_example(scene: fn()) {
  scenarios.run(main, autostart: false, () => {
    for (name, bytes) in example { write_file("f/{name}", bytes) }
    scene()
  })
}

const three_branches = """
  branch camden "Camden" region london owner ana
  branch soho "Soho" region london owner bob
  branch leeds "Leeds" region north owner ana
  """

pub const small_tree = """
  category food "Food" tag hot \{
    category burgers "Burgers" \{ item classic "Classic" }
    item soup "Soup"
  }
  item cola "Cola"
  """

// A franchise with these rules. A region or an owner that's left out has no file.
pub fn with_franchise(
  branches: Str = three_branches,
  items: Str = `item classic "Classic burger"`,
  office: Str = "",
  london: Str? = none,
  north: Str? = none,
  ana: Str? = none,
  bob: Str? = none,
  scene: fn(),
) {
  periods = "period lunch 11:00-14:00 period happy 17:00-19:00 period late 22:00-02:00"
  scenarios.run(main, autostart: false, () => {
    write_file("f/franchise.menu", "{periods}\n{branches}\n{items}")
    write_file("f/head-office.rules", office)
    if london is some(rules) { write_file("f/regions/london.rules", rules) }
    if north is some(rules) { write_file("f/regions/north.rules", rules) }
    if ana is some(rules) { write_file("f/owners/ana.rules", rules) }
    if bob is some(rules) { write_file("f/owners/bob.rules", rules) }
    scene()
  })
}

// The model's franchise, with a file for each of its authors.
pub fn with_drafts(drafts: [Draft], scene: fn()) {
  scenarios.run(main, autostart: false, () => {
    write_file("f/franchise.menu", franchise_text)
    for writer in Writer.all { write_file("f/{writer.file}", file_text(drafts, writer)) }
    scene()
  })
}
