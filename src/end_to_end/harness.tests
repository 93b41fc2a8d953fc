// Runs the real main on a simulated machine. Each test names the files that it's given, usually as
// one of the companies here with a file or two replaced.
import server/scenarios { CommandResult, run_command }
import ../main
import ../samples { catalog_heading, request_heading, setup_heading }

pub data Files { catalog: Text, setups: Text, requests: Text }

pub const engineers_in_oslo = """
  Dana,Engineer,Core,Oslo,Laptop;VPN
  Erik,Engineer,Core,Oslo,Laptop;VPN
  Farah,Engineer,Core,Oslo,Laptop;VPN
  Gil,Engineer,Core,Oslo,Laptop;VPN
  Hana,Engineer,Core,Oslo,Laptop;VPN

  """

// Five engineers have a laptop and VPN, and nobody has a pending request.
pub const one_site = Files {
  catalog: catalog_heading + "Laptop,3,\nVPN,1,\nCAD,2,\n",
  setups: setup_heading + engineers_in_oslo,
  requests: request_heading,
}

// In the scene, each file is named after its field.
pub fn with_files(files: Files, scene: fn()) {
  scenarios.run(
    main.main,
    autostart: false,
    files: [("catalog", files.catalog), ("setups", files.setups), ("requests", files.requests)],
    scene,
  )
}

pub const usual_arguments =
  "--requests requests --setups setups --catalog catalog --today 2027-01-08"

pub fn run_check(files: Files, options: Str = "") -> CommandResult {
  var outcome: CommandResult? = none
  with_files(files, () => { outcome = run_command("{usual_arguments} {options}") })
  outcome else panic("the scene has run")
}

pub fn refusal(message: Str) -> CommandResult {
  CommandResult { exit_code: 2, stderr: "hirecheck: {message}\n" }
}
