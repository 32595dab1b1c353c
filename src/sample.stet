// Makes up three days of spectra, so that the tool can be tried without a survey.
//
// A pile driver works in five shifts. A gale blows through one of them, which leaves some working
// minutes with no counterpart, and the recorder and the wind gauge drop out now and then.
import math { tau }
import random
import time
import ./energy { power_of }

const minute_count = 3 * 24 * 60
const column_count = 135  // forty to a decade, from 10 Hz

// The hours in which the work starts and stops.
const shifts = [(7, 11), (14, 17), (31, 35), (40, 45), (56, 60)]

pub fn spectra_csv() -> Text {
  frequencies = List.filled_by(column_count, i => F64(10.0).pow(1.0 + F64(i) / 40.0))
  var out = "time,activity,tide,wind,{frequencies.map(hertz => hertz.to_fixed(2)).join(",")}\n"
  var rng = random.new(1)
  for minute in 0..minute_count { out.add(row(minute, frequencies, edit rng)) }
  out
}

fn row(minute: Int, frequencies: [F64], edit rng: random.Rng) -> Text {
  start = Moment.from_seconds(1_780_272_000 + 60 * minute)
  is_working = shifts.any(((from, to)) => from * 60 <= minute < to * 60)
  hours = F64(minute) / 60.0
  tide_phase = tau * hours / 12.42
  gale = 9.0 * (-((hours - 43.0) / 1.1).powi(2)).exp()
  wind = (5.5 + 2.5 * (tau * hours / 19.0).sin() + gale + 0.5 * rng.normal()).abs()
  sources = Sources {
    wind,
    current: tide_phase.cos().abs(),
    shipping: 3.5 * rng.normal(),
    hammer: if is_working { 102.0 + 4.0 * rng.normal() } else { none },
  }

  wind_cell = if rng.chance(0.004) { "" } else { wind.to_fixed(1) }
  has_dropout = rng.chance(0.01)
  var out = "{time.format(start)},{if is_working { "working" } else { "quiet" }},"
  out.add("{(2.0 + 1.6 * tide_phase.sin()).to_fixed(2)},{wind_cell}")
  for hertz in frequencies {
    level = if has_dropout { -999.0 } else { sources.level_at(hertz) + 0.8 * rng.normal() }
    out.add(",{level.to_fixed(1)}")
  }

  out + "\n"
}

// `current` is a share of the fastest, `shipping` is in dB from the usual, and `hammer` is the
// work's level at its loudest pitch.
data Sources { wind: F64, current: F64, shipping: F64, hammer: F64? }

// The shapes are loosely those of Wenz's curves.
fn Sources.level_at(self, hertz: F64) -> F64 {
  flow = 80.0 + 14.0 * @current - 32.0 * (hertz / 10.0).log10()
  ships = 76.0 + @shipping - 16.0 * (hertz / 50.0).log10().powi(2)
  waves = 44.0 + 22.0 * (1.0 + @wind).log10() - 11.0 * (1.0 + (hertz / 600.0).powi(2)).log10()
  instrument = 35.0 + 20.0 * (1.0 + 350.0 / hertz).log10()
  var total = power_of(flow) + power_of(ships) + power_of(waves) + power_of(instrument)
  if @hammer is some(peak) {
    decades = (hertz / 180.0).log10()
    total += power_of(peak - decades.powi(2) * if decades < 0.0 { 48.0 } else { 27.0 })
  }

  10.0 * total.log10()
}
