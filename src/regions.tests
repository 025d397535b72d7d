test "a regional language's code ends with two capitals or three digits" {
  expect base_of(each("en-GB", "en_GB", "en-AZ", "en-ZA", "en-419", "en_090")) == "en"
  expect base_of("zh-Hant-HK") == "zh-Hant"
  expect base_of("a_GB-US") == "a_GB"
  expect base_of("x-001") == "x"
}

test "no other code has a base" {
  expect base_of(each("", "en", "GB", "419", "enGB", "en.GB", "-GB", "_419", "en-", "en-GB-"))
    is none
  expect base_of(each("sr-Latn", "en-gb", "en-Gb", "en-gB", "en-G", "en-GBR", "en-GB-x")) is none
  expect base_of(each("es-41", "es-4190", "es-4A", "es-A19", "es-41A", "en-É", "en-ÉÉ")) is none
}
