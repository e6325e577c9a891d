import system { FakeLog, FakeStdout }

const readme: Str = embed "../README.md"
const source: Str = embed "main.stet"

test "README.md shows this program, and what it prints" {
  var stdout = FakeStdout.new()
  code = with Console = edit stdout, Log = FakeLog.new() { main() }
  expect code == 0

  // Another project imports the package by the name that it was added under.
  as_imported = source.replace("import corners", "import survey/corners")
  expect readme.contains("```stet\n{as_imported}```\n")
  expect readme.contains("```text\n{stdout.out.utf8_lossy()}```\n")
}
