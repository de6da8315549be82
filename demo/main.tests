import system { FakeLog, FakeStdout }

test "the devices catch their conflict, and the last stamp is as small as the first" {
  var stdout = FakeStdout.new()
  code = with Console = edit stdout, Log = FakeLog.new() { main() }
  expect code == 0
  expect stdout.out.utf8_lossy() == """
    1:1                     laptop writes 'tea'
    (0,1):1                 phone is set up from laptop
    (0,(0,1)):1             tablet is set up from phone
    (0,(1,0)):(1,(2,1))     phone writes 'tea milk'
    (0,(0,1)):(1,(2,1))     tablet takes 'tea milk', which is newer
    (0,(0,1)):(1,(2,1))     tablet ignores 'tea', which is old news
    (1,0):(2,1)             laptop writes 'tea jam'
    (0,(0,1)):(2,(2,1))     tablet finds that 'tea jam' conflicts with 'tea milk'
    (0,(0,1)):2             tablet writes 'tea milk jam'
    (1,0):2                 laptop takes 'tea milk jam', which is newer
    (1,(0,1)):2             laptop retires tablet
    (1,(0,1)):2             laptop ignores 'tea milk', which is old news
    1:2                     laptop retires phone
    1:3                     laptop writes 'tea milk jam eggs'

    """
}
