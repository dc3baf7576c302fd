// Runs the real main on a simulated machine, for the tests in this folder.
import server/scenarios { CommandResult, run_command }
import ../main

pub const shop = """
  keyword\tShoes\tred shoes
  keyword\tShoes\tshoes
  keyword\tOutlet\tcheap shoes
  exclusion\tShoes\tcheap

  """

// Runs a test on a machine that has no files.
pub fn with_machine(scene: fn()) { scenarios.run(main.main, autostart: false, scene) }

// Runs a test on a machine that has `shop` in the file shop.tsv, and an empty index in the folder
// `ads`.
pub fn with_index(scene: fn()) {
  scenarios.run(main.main, autostart: false, files: [("shop.tsv", shop)], () => {
    expect output("init ads") == ""
    scene()
  })
}

// Runs a command that has to succeed, and returns what it printed.
pub fn output(arguments: Str, input: Str = "") -> Text {
  result = run_command(arguments, input: input)
  expect result.stderr == "" and result.exit_code == 0
  result.stdout
}

pub fn refusal(exit_code: Int, message: Str) -> CommandResult {
  CommandResult { exit_code, stderr: "kwindex: {message}\n" }
}

// These make `red` commoner than `shoes`.
pub const red_things = "keyword\tHats\tred hats\nkeyword\tHats\tred caps\nkeyword\tHats\tred"

pub fn is_midway() -> Bool { output("stats ads").contains("refiling yes") }
