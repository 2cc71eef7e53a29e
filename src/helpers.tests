// What the tests of several modules share.
import time { Date }
import ./records { Period, Rule, Trigger }
import ./terms { Length }

pub fn date(text: Str) -> Date { Date.parse(text) else panic("{text} isn't a date") }

pub fn years_after(count: Size, trigger: Trigger) -> Frozen<Rule> {
  rule_for(:after(Length { count, unit: :years }, trigger))
}

pub fn rule_for(period: Period) -> Frozen<Rule> {
  Frozen.of(Rule { series: "S-1", title: "Sample", period })
}
