import system { FakeLog, FakeStdout }

test "the twelve shared books match, and a listing that could be either of two goes to review" {
  var stdout = FakeStdout.new()
  code = with Console = edit stdout, Log = FakeLog.new() { main() }
  output = stdout.out.utf8_lossy()
  expect code == 0
  expect output.ends_with("nonmatch: 345\nreview: 3\nmatch: 12\n")
  expect report_on(output, "Moby-Dick (Melville) / THE WHALE").contains(" match,")
  expect report_on(output, "Poems (Dickinson) / POEMS").contains(" review,")
  expect report_on(output, "Poems (Keats) / POEMS").contains(" review,")
}

fn report_on(output: Str, heading: Str) -> Text {
  rest = output.cut_text(heading).1 else panic("the pair wasn't printed")
  rest.cut_text("\n\n").0
}

expect by_spelling("austen", each("austin", "austn", "austens", "usten")) == :close
expect by_spelling("austen", each("austins", "aust", "dickens")) == :different
expect tidy("  ") is none
