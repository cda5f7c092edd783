// Helpers for the tests in this folder, which run the real main on a simulated machine.
import json
import server/scenarios { CommandResult, run_command }
import /src/main
import /src/plant { Plant }
import /src/samples { kicap_file }

pub fn with_tool(scene: fn()) {
  scenarios.run(main.main, autostart: false, files: [("kicap.json", kicap_file)], scene)
}

pub fn run_briefly(plant: Plant) -> CommandResult {
  run_command("- --brief", input: json.encode(plant))
}

pub fn run_capacity(plant: Plant, flags: Str) -> CommandResult {
  run_command("- --capacity {flags}", input: json.encode(plant))
}
