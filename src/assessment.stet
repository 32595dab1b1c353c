// A survey's days, together with the noise and the limit that they're judged by.
import time { Hour }
import ./bands
import ./correction { Correction }
import ./days { Diary }
import ./exposure { Adjustment, Steady }
import ./hearing { Hearing }
import ./noise_floor { Floor }
import ./permit { Limit, Noise }
import ./survey { Survey }

// What a permit asks for.
pub data Terms { hearing: Hearing, correction: Correction, day_starts: Hour, limit: Limit? }

pub data Assessment { diary: Diary, noise: Noise, limit: Limit? }

// The survey has to have been read in third-octaves.
pub fn Assessment.new(survey: Survey, floor: Floor, terms: Terms) -> Assessment {
  adjustment = Adjustment {
    gains: bands.describe(survey.bands, :third).map(band => terms.hearing.gain_in(band)),
    factor: correction.factor_of(terms.correction),
  }

  noise = Noise {
    floor: Steady.new(floor.covered_energies(survey.bands), adjustment),
    lifted: Steady.new(floor.lifted_energies(survey.columns, survey.bands), adjustment),
  }

  diary = days.diary_of(survey.ledger, adjustment, terms.day_starts)
  Assessment { diary, noise, limit: terms.limit }
}
