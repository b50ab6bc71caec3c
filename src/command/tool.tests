// The tests in this folder run the real main, and the real Python, on a simulated machine.
import server/scenarios { CommandResult, run_command }
import ../main
import ./ward_files { WardFile }

pub fn with_tool(scene: fn()) { scenarios.run(main.main, autostart: false, scene) }

// Gives the command the ward on its standard input.
pub fn run_ward(ward: WardFile, options: Str = "") -> CommandResult {
  run_command("{options} -", input: ward.to_json())
}
