import time

fn lit_at(text: Str) -> Int {
  percent_lit(time.parse(text) else panic("that isn't a time"))
}

test "the Moon is dark at a solar eclipse, and full at a lunar one" {
  expect lit_at("2024-04-08T18:17:00Z") == 0 and lit_at("2027-08-02T10:07:00Z") == 0
  expect lit_at("2025-03-14T06:59:00Z") == 100
}

test "it agrees with Meeus's worked example" { expect lit_at("1992-04-12T00:00:00Z") == 68 }
