import system { FakeLog, FakeStdout }

test "the demo refunds what was paid" {
  var stdout = FakeStdout.new()
  code = with Console = edit stdout, Log = FakeLog.new() { main() }
  expect code == 0
  expect stdout.out.utf8_lossy() == """
    Book sale saves $5.85
    $10 off $50 saves $10.00
    3 x Novel: $26.51 with $0.00 tax
    2 x Mug: $14.82 with $1.21 tax
    Paid $41.33
    Mug returned for $7.41
    Novel returned for $8.84
    Novel returned for $8.84
    Mug returned for $7.41
    Novel returned for $8.83
    Refunded $41.33

    """
}
