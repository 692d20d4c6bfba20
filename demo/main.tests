import system { FakeStdout }

test "the shop's day goes as the demo's comments say" {
  var stdout = FakeStdout.new()
  with Console = edit stdout { main() }
  expect stdout.out.utf8_lossy() == """
    queued Ann's report (#1, 90c)
    queued Bob's flyer (#0, 20c)
    queued Bob's menu (#1, 10c)
    queued Ann's cover (#0, 1c)
    refused Bob's flyer (#0, 21c): a replacement has to bid at least 22
    queued Bob's flyer (#0, 22c)
      it replaces Bob's flyer (#0, 20c)
    queued Cy's poster (#0, 32c)
      it evicts Bob's menu (#1, 10c)
    printing up to 6 pages
      Ann's cover (#0, 1c)
      Ann's report (#1, 90c)
      Bob's flyer (#0, 22c)
    expired Cy's poster (#0, 32c)
    printing up to 6 pages

    """
}
