test "each kind of line is read" {
  expect parse("build r1 moon ps5") == :build("r1", Kind { project: "moon", target: "ps5" })
  expect parse(" build\t7 moon_2.1 ")
    == :build("7", Kind { project: "moon_2.1", target: "default" })
  expect parse("report") == :report and parse("drain") == :drain
  expect parse("") == :blank and parse("  # drain") == :blank
}

test "a name may have 255 bytes" {
  name = "a".repeat(255)
  expect parse("build {name} {name} {name}") == :build(name, Kind { project: name, target: name })
}

test "other lines are refused" {
  expect parse(each("build r1", "build a b c d", "drain now", "Build a b")) fails :unknown
  expect parse([0xff]) fails :unknown
}

test "a name can't be an option, a path or shell code" {
  name = each("-rf", "+x", "..", "a/b", "a;b", "$(x)", "é", "a".repeat(256))
  expect parse("build {name} moon") fails :bad_name
  expect parse("build r1 {name}") fails :bad_name
  expect parse("build r1 moon {name}") fails :bad_name
}
