import system { FakeStdout }

fn shown(text: Str) -> Text {
  var stdout = FakeStdout.new()
  with Console = edit stdout { show(text, []) }
  stdout.out.utf8_lossy()
}

test "a list is shown with its terms and its rule" {
  expect shown("1, 3, ..., 7") == "1, 3, ..., 7\n  1, 3, 5, 7\n  4 terms: add 2 each time\n"
}

test "a refused list is shown with the reason" {
  expect shown("1, ...") == "1, ...\n  is refused: the list needs a term after its ellipsis\n"
  expect shown("1, 2, ..., 8") == """
    1, 2, ..., 8
      is ambiguous, and could be:
        1, 2, 3, 4, 5, ..., 8 (add 1 each time: 8 terms)
        1, 2, 4, 8 (multiply by 2 each time: 4 terms)

    """
}
