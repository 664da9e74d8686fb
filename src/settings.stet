// The lines that set a meter's sharing rule, tolerance and window.
import ./amounts { Percent }
import ./mistake { BadLine }
import ./readings { Window }

// Who pays for the water that a meter's children don't account for.
pub type Rule = equally | by_use | by_area | owner

pub type MeterSetting = share(Rule) | tolerance(Percent) | window(Window)

// A setting has two words, as `share owner` does, or three, as `window 5 days` does.
pub const word_counts = [2, 3]

// Returns none if the first word isn't a setting's, and fails if it is but the rest are wrong.
pub fn parse(words: [Str]) -> MeterSetting? {
  keyword = try words.first()
  rest = words[1..]
  match keyword {
    "share" => :share(parse_rule(rest.join(" ")) else fail BadLine {
      message: "expected `share equally`, `share by use`, `share by area` or `share owner`",
    })
    "tolerance" => :tolerance(amounts.parse_percent(rest.join(" "))
      else fail BadLine { message: "expected a tolerance from 0% to 100%, as in `tolerance 7.5%`" })
    "window" => :window(parse_window(rest)
      else fail BadLine { message: "expected a window from 0 to 31 days, as in `window 5 days`" })
    else => none
  }
}

pub fn is_valid(words: [Str]) -> Bool {
  setting = parse(words) catch BadLine(_) { return false }
  setting is not none
}

table parse_rule(text: Str) -> Rule? {
  "equally" => :equally
  "by use"  => :by_use
  "by area" => :by_area
  "owner"   => :owner
  else      => none
}

fn parse_window(words: [Str]) -> Window? {
  [number, "day" | "days"] = words else return none
  Window.of(try number.parse_digits(10))
}
