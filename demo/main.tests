import system { FakeLog, FakeStdout }

test "the devices catch their conflict, keep a deletion, and end with a single count" {
  var stdout = FakeStdout.new()
  code = with Console = edit stdout, Log = FakeLog.new() { main() }
  expect code == 0
  expect stdout.out.utf8_lossy() == """
    laptop writes grocer         1          grocer: tea
    laptop writes baker          2          baker: buns; grocer: tea
    phone is set up from laptop  2          baker: buns; grocer: tea
    tablet is set up from phone  2          baker: buns; grocer: tea
    phone writes grocer          (2,(3,2))  baker: buns; grocer: tea milk
    phone deletes baker          (2,(4,2))  grocer: tea milk
    tablet hears from phone      (2,(4,2))  grocer: tea milk
    tablet hears from laptop     (2,(4,2))  grocer: tea milk
    laptop writes grocer         (3,2)      baker: buns; grocer: tea jam
    tablet hears from laptop     (3,(4,2))  grocer: tea milk | tea jam
    tablet resolves grocer       (3,4)      grocer: tea milk jam
    laptop retires tablet        (3,4)      grocer: tea milk jam
    laptop retires phone         (3,4)      grocer: tea milk jam
    laptop writes baker          4          baker: rye; grocer: tea milk jam

    """
}
