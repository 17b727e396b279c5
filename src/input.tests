test "each kind of line is read" {
  expect parse("build r1 moon ps5")
    == :build("r1", Kind { project: "moon", target: "ps5" }, :ordinary)
  expect parse(" build\t7 moon_2.1 ")
    == :build("7", Kind { project: "moon_2.1", target: "default" }, :ordinary)
  expect parse("urgent h moon ps5") == :build("h", Kind { project: "moon", target: "ps5" }, :urgent)
  expect parse("urgent h moon") == :build("h", Kind { project: "moon", target: "default" }, :urgent)
  expect parse("rush r1") == :rush("r1")
  expect parse("cap 0") == :cap(0, none)
  expect parse("cap 1000000000 5.9999") == :cap(1_000_000_000, 5.9999)
  expect parse("report") == :report and parse("drain") == :drain
  expect parse("") == :blank and parse("  # drain") == :blank
}

test "a name may have 255 bytes" {
  name = "a".repeat(255)
  expect parse("build {name} {name} {name}")
    == :build(name, Kind { project: name, target: name }, :ordinary)
}

test "other lines are refused" {
  expect parse(each("build r1", "build a b c d", "drain now", "Build a b")) fails :unknown
  expect parse(each("urgent r1", "urgent a b c d", "rush", "rush a b")) fails :unknown
  expect parse(each("cap", "cap 20 0 0")) fails :unknown
  expect parse([0xff]) fails :unknown
}

test "a cap and a reserve have the limits of their options" {
  word = each("lots", "-2", "20.00001", "1000000000.0001", "1e999", "1,000")
  expect parse(each("cap {word}", "cap 20 {word}")) fails :bad_amount
}

test "a name can't be an option, a path or shell code" {
  name = each("-rf", "+x", "..", "a/b", "a;b", "$(x)", "é", "a".repeat(256))
  verb = each("build", "urgent")
  expect parse("{verb} {name} moon") fails :bad_name
  expect parse("{verb} r1 {name}") fails :bad_name
  expect parse("{verb} r1 moon {name}") fails :bad_name
}
