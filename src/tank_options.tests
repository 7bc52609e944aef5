fn parse(words: [Str]) -> TankOptions { cli.parse<TankOptions>("aquarium", words) }

fn problem(option: Str, value: Str) -> Text {
  _ = parse([option, value]) catch e { return "{e}" }
  "no problem"
}

test "a range is two numbers or one, up to the limits of its column" {
  expect parse(["--temp", "0-50"]).temp?.range == Range { low: 0, high: 50 }
  expect parse(["--temp", "24.5"]).temp?.range == Range { low: 24.5, high: 24.5 }
  expect parse(["--ph", "6.8-14"]).ph?.range == Range { low: 6.8, high: 14 }
  expect parse(["--dgh", "1000-1000"]).dgh?.range == Range { low: 1000, high: 1000 }
  expect parse(["--max-length", "0.1"]).max_length == 0.1
  expect parse(["--max-length", "2000"]).max_length == 2000
}

test "a range that's backward or malformed is refused, naming its option" {
  option = each("--temp", "--ph", "--dgh")
  value = each("7.1-7", "", "-", "7-", "-7", "0--7", "6-7-8", "6.85", "6-7.25", "6,8", "6 to 7")
  expect problem(option, value)
    == "{option} has to be a number or LOW-HIGH, lowest first, with at most one decimal place"
}

test "a value that its column couldn't have is refused, naming its option" {
  expect problem("--temp", "24-50.1") == "--temp: must be from 0 to 50"
  expect problem("--ph", "14.1") == "--ph: must be from 0 to 14"
  expect problem("--dgh", "0-1000.1") == "--dgh: must be from 0 to 1000"
  expect problem("--dgh", "9".repeat(30)).starts_with("--dgh has to be a number")
  expect problem("--max-length", each("0", "2000.1")) == "--max-length: must be from 0.1 to 2000"
  expect problem("--max-length", each("5.55", "5-6")).starts_with("--max-length has to be a number")
  expect problem("--salinity", "salty") == "--salinity has to be one of fresh, brackish, marine"
}
