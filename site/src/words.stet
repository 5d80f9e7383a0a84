// What the page says about a sheet.

pub fn clock(seconds: Int) -> Text { "{seconds / 60}:{(seconds % 60).zero_pad(2)}" }

expect clock(5) == "0:05" and clock(754) == "12:34"
