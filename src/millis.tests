expect format(0) == "0s"
expect format(250) == "0.250s"
expect format(7_200_000) == "2h"
expect format(3_723_004) == "1h2m3.004s"

test "a time that can't be counted is refused" {
  expect parse(each("", "soon", "-1s", "1500us", "99999999999h")) is none
}

test "a printed time reads back exactly" (length: u32) {
  expect parse(format(length)) == Int(length)
}
