import system { FakeLog, FakeStdout }

test "only the cable through Ostend gives London an independent backup, and Lyon needs one round Paris" {
  var stdout = FakeStdout.new()
  code = with Console = edit stdout, Log = FakeLog.new() { main() }
  expect code == 0
  expect stdout.out.utf8_lossy() == """
    Today:
      Least exposed: London - Dover - Calais - Paris (exposure 8)
      Single cause: Kent trench
      Single cause: Channel anchors
      Single cause: Paris sewer
      Main: London - Dover - Calais - Paris (exposure 8)
      Backup: London - Folkestone - Boulogne - Paris (exposure 10)
      They share a risk of 8.
    With a cable through Ostend:
      Least exposed: London - Dover - Calais - Paris (exposure 8)
      Main: London - Dover - Calais - Paris (exposure 8)
      Backup: London - Ostend - Paris (exposure 9)
      They're independent.
    On to Lyon, when Paris can fail and London can flood:
      Least exposed: London - Dover - Calais - Paris - Lyon (exposure 10)
      Single cause: Thames floods
      Single cause: the site at Paris
      Main: London - Dover - Calais - Paris - Lyon (exposure 10)
      Backup: London - Ostend - Paris - Lyon (exposure 11)
      They share a risk of 2.
      Both go through Paris.
    With a cable that goes round Paris:
      Least exposed: London - Dover - Calais - Paris - Lyon (exposure 10)
      Single cause: Thames floods
      Main: London - Dover - Calais - Paris - Lyon (exposure 10)
      Backup: London - Ostend - Lyon (exposure 11)
      They're independent but for their ends: Thames floods.

    """
}
