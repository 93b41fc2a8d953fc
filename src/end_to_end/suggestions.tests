// Suggesting marks with --suggest.
import server/scenarios { CommandResult, run_command, write_file }
import ../samples { catalog_heading, marked_catalog_heading, request_heading, setup_heading }
import ./harness { Files, example, refusal, run_check, two_sites, usual_arguments, with_files }

with scenarios

test "the example gives its suggestions, of which README.md shows the first" {
  expected = """
    Code repository may go with role: Engineer 6 of 6, others 0 of 5.
    CRM may go with role: Account manager 5 of 5, others 0 of 6.
    Headset may go with role: Account manager 4 of 5, others 1 of 6.
    Monitor may go with role: Engineer 5 of 6, others 1 of 5.
    VPN may go with role: Engineer 6 of 6, others 0 of 5.

    """
  expect run_check(example, "--suggest") == CommandResult { stdout: expected }
}

test "suggestions replace the report, and leave out pending hires and marked items" {
  items = """
    Laptop,3,,
    Oslo badge,2,,site
    Lisbon badge,2,,
    IDE,1,,
    Core drive,1,,
    CRM,1,,
    Ledger,1,,

    """
  setups = """
    Dana,Engineer,Core,Oslo,Laptop;IDE;Core drive;Oslo badge;Lisbon badge;Pager
    Erik,Engineer,Core,Oslo,Laptop;IDE;Core drive;Oslo badge;Pager
    Farah,Engineer,Core,Oslo,Laptop;IDE;Core drive;Oslo badge;Pager
    Gil,Engineer,Core,Oslo,Laptop;IDE;Core drive;Oslo badge;Pager
    Hana,Engineer,Core,Lisbon,Laptop;IDE;Core drive;Lisbon badge;Pager
    Ida,Engineer,Web,Oslo,Laptop;IDE;Oslo badge
    Ivo,Seller,Sales,Lisbon,Laptop;CRM;Lisbon badge
    Jo,Seller,Sales,Lisbon,Laptop;CRM;Lisbon badge
    Kemi,Seller,Sales,Lisbon,Laptop;CRM;Lisbon badge
    Luis,Seller,Sales,Lisbon,Laptop;CRM;Lisbon badge
    Mei,Seller,Sales,Lisbon,Laptop;CRM
    Noor,Buyer,Finance,,Laptop;Ledger
    Omar,Buyer,Finance,,Laptop;Ledger
    Pia,Buyer,Finance,,Laptop;Ledger
    Rui,Buyer,Finance,,Laptop;Ledger
    Ann,Buyer,Finance,Lisbon,Laptop;Ledger;Lisbon badge

    """
  files = Files {
    catalog: marked_catalog_heading + items,
    setups: setup_heading + setups,
    requests: request_heading + "Ann,Buyer,Finance,Lisbon,2027-01-09,Laptop\n",
  }

  expected = """
    Core drive may go with team: Core 5 of 5, others 0 of 10.
    CRM may go with role: Seller 5 of 5, others 0 of 10.
    IDE may go with role: Engineer 6 of 6, others 0 of 9.
    Lisbon badge may go with site: Lisbon 5 of 6, others 1 of 9.

    """
  expect run_check(files, "--suggest") == CommandResult { stdout: expected }
}

test "a tie between two sites goes by name, whatever its case" {
  files = Files {
    catalog: catalog_heading + "Laptop,3,\nKey,1,\n",
    setups: setup_heading
      + "Dana,,,Bergen,Key\nErik,,,aarhus,Key\n"
      + "Farah,,,,Laptop\nGil,,,,Laptop\nHana,,,,Laptop\nIvo,,,,Laptop\n",
    requests: request_heading,
  }

  expect run_check(files, "--suggest --min-peers 1")
    == CommandResult { stdout: "Key may go with site: aarhus 1 of 1, others 1 of 5.\n" }
}

test "it says so if there are no suggestions" {
  catalog = catalog_heading + "Laptop,3,\nOslo badge,2,\n"
  expect run_check(Files { ..two_sites, catalog }, "--suggest --min-peers 6")
    == CommandResult { stdout: "No suggestions.\n" }
}

test "all three files are checked before anything is suggested" {
  with_files(two_sites, () => {
    file = each("catalog", "setups", "requests")
    write_file(file, "nonsense\n")
    column = if file == "catalog" { "item" } else { "person" }
    expect run_command("{usual_arguments} --suggest")
      == refusal("{file}: line 1: there's no column \"{column}\"")
  })
}
