test "only a real date and time, in one of the given forms, is a time" {
  expect parse(
    each(
      "",
      "2026-03-01",
      "2026-03-01T00:30Z",
      "2026-03-01T00:30:00",
      "2026-03-01t00:30:00Z",
      "2026-03-01T00:30:00z",
      "2026-03-01T00:30:00.Z",
      "2026-03-01T00:30:00,5Z",
      "2026-03-01T00:30:00Z ",
      "2026-03-01T00:30:00+0100",
      "2026-03-01T00:30:00+24:00",
      "2026-03-01T00:30:00-01:60",
      "2026-03-01T00:30:00+-1:00",
      "2026-03-01T24:00:00Z",
      "2026-03-01T00:60:00Z",
      "2016-12-31T23:59:60Z",
      "2026-02-29T00:30:00Z",
      "2100-02-29T00:30:00Z",
      "2026-13-01T00:30:00Z",
      "2026-03-00T00:30:00Z",
      "2026-03-01T00:30:0é",
    )
  ) is none
}

test "a time may be at either end of the calendar, and have a fraction of any length" {
  expect parse("0000-01-01T00:00:00+23:59")?.seconds == -62167219200 - 86340
  expect parse("9999-12-31 23:59:59-23:59")?.seconds == 253402300799 + 86340
  expect parse("1970-01-01T00:00:01.{"0".repeat(40)}100-00:00")
    == Instant { seconds: 1, fraction: "{"0".repeat(40)}1" }
}

type Seconds = Int where -60_000_000_000 <= it <= 250_000_000_000
type Offset = Int where -1440 < it < 1440

test "an instant reads the same in every zone" (seconds: Seconds, offset: Offset) {
  local = time.format(Moment.from_seconds(seconds + offset * 60))[..19].replace("T", each("T", " "))
  clock = "{(offset.abs() / 60).zero_pad(2)}:{(offset.abs() % 60).zero_pad(2)}"
  expect parse("{local}.250{if offset < 0 { "-" } else { "+" }}{clock}")
    == Instant { seconds, fraction: "25" }
}

test "no text makes the reader panic" (text: Text, size: u8) {
  _ = parse("{"2026-03-01T00:30:00.5+01:00".first_bytes(size % 28)}{text}")
}
