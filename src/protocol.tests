expect parse("  ENTER   3 ") == :event(:aisle(3, :enter))
expect parse("BREAK 2") == :event(:carriage(2, :break_down))
expect parse("SEAL 2") == :event(:seal(Section(2, 2)))
expect parse("UNSEAL 2 4") == :event(:unseal(Section(2, 4)))
expect parse("SEAL 1 2 3") fails :args
expect parse("SECURE 2") == :secure(Section(2, 2))
expect parse("SECURE 2 4") == :secure(Section(2, 4))
expect parse(each("SECURE", "SECURE 2R", "SECURE -1", "SECURE 1 2 3")) fails :args
expect parse("OPEN 12L") == :open(Face { carriage: 12, side: :left })
expect parse(each("OPEN L", "OPEN 3", "OPEN 3LR", "TICK 0", "TICK 1001")) fails :args

test "a line that isn't a command is unknown" {
  expect parse(each("", " ", "gaps", "GET / HTTP/1.1")) fails :unknown
  expect parse([0xff]) fails :unknown
}

test "bad arguments are refused" {
  line = each("GAPS 1", "ENTER", "ENTER 1 2", "ENTER -1", "LOCK x", "LOCK 99999999999999999999")
  expect parse(line) fails :args
}

test "no line makes the parser panic" (line: List<u8>) {
  _ = parse(line) catch _ {}
}
