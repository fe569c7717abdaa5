import ./helpers { refusal }

test "a file has to begin with a case" {
  expect refusal(
    () => split("# TC/1\ndecision sent by post: 2026-03-02\nappeal received: 2026-04-07")
  ) == `2: a case begins with "case: NAME"`
  expect refusal(() => split("# Nothing yet")) == "0: there are no cases"
}
