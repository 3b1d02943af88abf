// Runs the real main on a simulated machine. The tests in command/ share these helpers and setups,
// and have a file for each subject.
import server/scenarios { CommandResult, run_command }

pub const offices: [u8] = embed "../examples/offices.txt"

// Runs the command with this script as its standard input.
pub fn run_script(input: [u8], arguments: Str = "") -> CommandResult {
  var outcome: CommandResult? = none
  scenarios.run(main, autostart: false, () => { outcome = run_command(arguments, input: input) })
  outcome else panic("the scene runs")
}

// This has six lines, and leaves both nodes showing one customer.
const shop = """
  nodes paris tokyo
  table customers
  table orders
  reference orders.customer -> customers child-wins
  paris: insert customers ann
  sync
  """

pub fn run_shop(steps: [Str]) -> CommandResult { run_script("{shop}\n{steps.join("\n")}") }

// This has nine lines, and only paris has its rows.
pub const customers = """
  nodes paris tokyo
  table customers city phone
  table orders item
  table notes text
  reference orders.customer -> customers child-wins
  reference notes.customer -> customers deletion-wins optional
  paris: insert customers ann city=Nice
  paris: insert customers bob city=Arles
  paris: insert orders o1 customer=ann item=lamp
  """
