import system { FakeLog, FakeStdout }

test "the results page keeps the start list's order" {
  var stdout = FakeStdout.new()
  code = with Console = edit stdout, Log = FakeLog.new() { main() }
  expect code == 0
  expect stdout.out.utf8_lossy() == """
    Runner  Class   Time   Place  Dense  Fractional  Percentile  Quarter  In class  Prize
    Ada     adult   21:00  =2     2      2.5         75.0        1        2         $100
    Ben     junior  23:30  =5     4      5.5         37.5        3        2         $12
    Cleo    adult   19:45  1      1      1           93.8        1        1         guest
    Dev     adult   DNF
    Emi     junior  21:00  =2     2      2.5         75.0        1        1         $30
    Femi    adult   25:30  7      5      7           18.8        4        4         $40
    Gus     junior  23:30  =5     4      5.5         37.5        3        2         $12
    Hana    adult   22:05  4      3      4           56.3        2        3         $60
    Ivo     junior  28:20  8      6      8           6.3         4        4         $0
    The adult prizes leave $0 unpaid.
    The junior prizes leave $1 unpaid.
    With 23:00, you would take place 5.

    """
}
