// How amounts are written.
import ./rules/timetable { Setting }

fn sign(amount: Int) -> Str {
  if amount < 0 { "−" } else { "" }
}

pub fn signed(amount: Int) -> Text { "{sign(amount)}{amount.abs().with_commas()}" }

pub fn cents(amount: Int) -> Text { "{signed(amount)}¢" }

pub fn dollars(amount: Int) -> Text {
  "{sign(amount)}${(amount.abs() / 100).with_commas()}.{(amount.abs() % 100).zero_pad(2)}"
}

pub fn kilograms(amount: Int) -> Text { "{signed(amount)} kg" }

pub fn buckets(count: Int) -> Text { count.with_noun("bucket", "buckets") }

pub fn setting_value(setting: Setting, value: Int) -> Text {
  if setting == :trips { "{value}" } else { cents(value) }
}

pub fn run_so_far(days: Int) -> Text {
  if days == 0 {
    "Run so far: none."
  } else {
    "Run so far: {days.with_noun("day", "days")} with all three loads."
  }
}

expect [123_456, 5, 0, -40].map(dollars) == ["$1,234.56", "$0.05", "$0.00", "−$0.40"]
expect cents(-10) == "−10¢" and buckets(1) == "1 bucket"
