import system { FakeLog, FakeStdout }

test "only the cable through Ostend gives London an independent backup" {
  var stdout = FakeStdout.new()
  code = with Console = edit stdout, Log = FakeLog.new() { main() }
  expect code == 0
  expect stdout.out.utf8_lossy() == """
    Today:
      Least exposed: London - Dover - Calais - Paris (exposure 8)
      Single cause: Kent trench
      Single cause: Channel anchors
      Single cause: Paris sewer
      Main: London - Dover - Calais - Paris (exposure 8)
      Backup: London - Folkestone - Boulogne - Paris (exposure 10)
      They share a risk of 8.
    With a cable through Ostend:
      Least exposed: London - Dover - Calais - Paris (exposure 8)
      Main: London - Dover - Calais - Paris (exposure 8)
      Backup: London - Ostend - Paris (exposure 9)
      They're independent.

    """
}
