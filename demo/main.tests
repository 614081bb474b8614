import system { FakeStdin, FakeStdout }

fn transcript(replies: Str) -> Text {
  var stdout = FakeStdout.new()
  with Console = edit stdout, Stdin = FakeStdin.new(replies) {
    var recording = Recording<Numbers>.new()
    _ = sort(edit recording, [2, 1, 2, 3])
    var session = Session(recording, trusted: ["first_half"])
    report(ask_person(edit session))
  }

  stdout.out.utf8_lossy()
}

test "the reference finds the merge that loses a number" {
  var stdout = FakeStdout.new()
  with Console = edit stdout {
    var recording = Recording<Numbers>.new()
    _ = sort(edit recording, [2, 1, 2, 3])
    var session = Session(recording, trusted: ["first_half"])
    :blamed(fault) = session.run(ask_reference) else panic("nothing was blamed")
    expect "{fault.call}" == "merge([2], [2, 3]) = [2, 3]"
  }
}

test "undone questions come back in their first order" {
  lines = transcript("y\ny\nu\nu\nu\ny\ny\nn\nn\nn\n").lines().map(line => copy line)
  expect lines[4] == lines[2] and lines[5] == lines[1] and lines[6] == lines[1]
  expect lines[7] == lines[2] and lines[8] == lines[3]
}

test "someone who is never sure gets no blame" {
  expect transcript("?\n".repeat(20)).contains("  or in merge([2], [2, 3]) = [2, 3]\n")
}

test "a question comes back if it was undone, cleared by another answer, and restored" {
  output = transcript("y\ny\nu\nu\nn\nu\n" + "y\n".repeat(20))
  expect output.contains("The fault is in") and not output.contains("or in")
}

// Drawn replies seldom undo enough, so this tries every series of seven.
test "someone who is never unsure gets a blame, whatever she undoes" {
  var series: List<Text> = [""]
  for _ in 0..7 {
    series = series.flat_map(start => ["{start}y\n", "{start}n\n", "{start}u\n"])
  }

  for replies in series {
    output = transcript(replies + "y\n".repeat(20))
    expect output.contains("The fault is in") and not output.contains("or in")
  }
}
