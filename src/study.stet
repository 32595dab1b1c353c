// A survey's results, together with the settings and counts that a reader needs to judge them.
import ./bands { Spacing }
import ./comparison { Comparison, Margin }
import ./matching { Rule }
import ./minutes { Groups }
import ./noise_floor { Floor }
import ./survey { Survey }

pub data Settings { spacing: Spacing, rule: Rule, margin: Margin }

pub data Study { settings: Settings, groups: Groups, comparison: Comparison }

pub fn Study.new(survey: Survey, floor: Floor, settings: Settings) -> Study {
  groups = survey.ledger.groups()
  described = bands.describe(survey.bands, settings.spacing)
  compared = comparison.compare(groups, described, floor, settings.rule, settings.margin)
  Study { settings, groups, comparison: compared }
}

pub fn Study.matching_line(self) -> Text {
  if @comparison.matched_working == 0 {
    return "Nothing is compared: no working minute has enough quiet ones at a similar tide and wind"
  }

  working = @groups.working.size.with_noun("working minute", "working minutes")
  quiet = @comparison.matched_quiet.with_noun("quiet minute", "quiet minutes")
  "{@comparison.matched_working.with_commas()} of {working} matched with {quiet}"
}
