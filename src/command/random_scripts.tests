// Random scripts, for which the command has to print just what the model says.
import server/scenarios { CommandResult }
import ../main { run_script }
import ../model_script { ModelScript }
import ../network { Faults }

fn expect_as_modeled(modeled: ModelScript, arguments: Str) {
  expect run_script(modeled.lines.join("\n"), arguments) == CommandResult {
    exit_code: if modeled.refusals.is_empty() { 0 } else { 1 },
    stdout: modeled.printed.join("\n"),
    stderr: modeled.refusals.join(""),
  }
}

type NodeCount = Int where 1 <= it <= 8

test "a random script prints just what the model says, whatever the network does" (
  seed: Int,
  node_count: NodeCount,
  faults: Faults,
) with scenarios {
  arguments =
    "--seed={seed} --loss {faults.loss} --duplication {faults.duplication} --delay {faults.delay}"
  (has_updates, has_reinserts) = each((false, false), (true, false), (true, true))
  modeled = ModelScript.new(seed, node_count, 30, has_updates, has_reinserts)
  expect_as_modeled(modeled, arguments)
}

// Compares the command with the model on this many scripts, and returns them.
fn run_long_scripts(
  count: Size,
  step_count: Size,
  has_updates: Bool = false,
  has_reinserts: Bool = false,
) -> List<ModelScript> {
  var scripts = List<ModelScript>()
  for seed in 0..count {
    modeled = ModelScript.new(seed, 2 + seed % 4, step_count, has_updates, has_reinserts)
    expect_as_modeled(modeled, "--seed {seed}")
    scripts.push(modeled)
  }

  scripts
}

// The scripts are only of use while they reach every kind of reason.
fn expect_often_in(texts: [Text], phrases: [Str]) {
  for phrase in phrases { expect texts.sum(text => text.count(phrase)) > 20 }
}

test "long scripts with many clashes print just what the model says" with scenarios {
  scripts = run_long_scripts(60, step_count: 100)
  expect_often_in(scripts.flat_map(modeled => modeled.printed), [
    "along with", "restored too", "after it was", "is child-wins", "is deletion-wins", "is hidden",
  ])
}

test "long scripts with many updates print just what the model says" with scenarios {
  scripts = run_long_scripts(60, step_count: 200, has_updates: true)
  expect_often_in(scripts.flat_map(modeled => modeled.printed), [
    "moved it while",
    "moved that row meanwhile",
    "moved that row after",
    "but change",
    "but the row is hidden",
    "but the row is deleted",
  ])
}

test "long scripts with many reinserts print just what the model says" with scenarios {
  scripts =
    run_long_scripts(30, step_count: 150, has_updates: each(false, true), has_reinserts: true)
  tried = scripts.sum(modeled => modeled.lines.count(line => line.contains("reinsert")))
  refusals = scripts.flat_map(modeled => modeled.refusals)
  expect tried - refusals.size > 100
  expect_often_in(refusals, ["already shows", "the old row's"])
}
