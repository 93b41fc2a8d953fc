// Runs the real main on a simulated machine. Each test names the files that it's given, usually as
// one of the companies here with a file or two replaced.
import server/scenarios { CommandResult, run_command }
import ../main
import ../samples { catalog_heading, marked_catalog_heading, request_heading, setup_heading }

pub data Files { catalog: Text, setups: Text, requests: Text }

const example_catalog: Str = embed "../../example/catalog.csv"
const example_setups: Str = embed "../../example/setups.csv"
const example_requests: Str = embed "../../example/requests.csv"

// The company that README.md shows.
pub const example = Files {
  catalog: example_catalog,
  setups: example_setups,
  requests: example_requests,
}

// Returns the setups of five people who all have these items.
pub fn engineers_in_oslo(items: Str) -> Text {
  ["Dana", "Erik", "Farah", "Gil", "Hana"]
    .map(name => "{name},Engineer,Core,Oslo,{items}\n")
    .join("")
}

fn sellers_in_lisbon(items: Str) -> Text {
  ["Ivo", "Jo", "Kemi", "Luis", "Mei"].map(name => "{name},Seller,Sales,Lisbon,{items}\n").join("")
}

// Nothing is marked, and nobody has a pending request.
pub const one_site = Files {
  catalog: catalog_heading + "Laptop,3,\nVPN,1,\nCAD,2,\n",
  setups: setup_heading + engineers_in_oslo("Laptop;VPN"),
  requests: request_heading,
}

// Each site has a badge that's marked, and nobody has a pending request.
pub const two_sites = Files {
  catalog: marked_catalog_heading
    + "Laptop,3,,\nVPN,1,Laptop,\nOslo badge,2,,site\nLisbon badge,2,,site\n",
  setups: setup_heading
    + engineers_in_oslo("Laptop;VPN;Oslo badge")
    + sellers_in_lisbon("Laptop;Lisbon badge"),
  requests: request_heading,
}

// In the scene, each file is named after its field.
pub fn with_files(files: Files, scene: fn()) {
  scenarios.run(
    main.main,
    autostart: false,
    files: [("catalog", files.catalog), ("setups", files.setups), ("requests", files.requests)],
    scene,
  )
}

pub const usual_arguments =
  "--requests requests --setups setups --catalog catalog --today 2027-01-08"

pub fn run_check(files: Files, options: Str = "") -> CommandResult {
  var outcome: CommandResult? = none
  with_files(files, () => { outcome = run_command("{usual_arguments} {options}") })
  outcome else panic("the scene has run")
}

pub fn refusal(message: Str) -> CommandResult {
  CommandResult { exit_code: 2, stderr: "hirecheck: {message}\n" }
}
