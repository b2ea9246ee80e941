// What each shape sounds like. The body rings in modes, each a fading sine wave. A doughnut and a
// mug have the same modes, and every one of them slides smoothly with the shape, so there's no
// point at which one sound is swapped for another.
import ./phrase { Spot }
import ./shape { Shape, percent }

pub data Mode {
  hertz: F64,
  // How long it takes to fade by 60 dB.
  ring_seconds: F64,
  level: F64,
  // Where a strike wakes it best. A mode with no spot answers to all of them.
  spot: Spot?,
}

// The burst of noise as the beater lands, from a soft slap on dough to a tick on glaze.
pub data Contact { cutoff_hertz: F64, ring_seconds: F64, level: F64 }

type Material = crumb | wall

// The modes that each spot has. A pair gives a value for the doughnut, and then for the mug.
// The ratios of the walls are about those of a real cup. Its handle splits the lowest mode into
// twins, which beat against each other and make china shimmer.
table Partial | material: Material | ratio: F64 | decibels: (F64, F64) | seconds: (F64, F64) {
  thud        | :crumb             | 1.0        | (0.0, -26.0)         | (0.22, 0.12)
  knock       | :crumb             | 2.3        | (-4.0, -26.0)        | (0.11, 0.08)
  clink       | :wall              | 1.0        | (-30.0, 0.0)         | (0.06, 1.5)
  twin        | :wall              | 1.006      | (-38.0, -7.0)        | (0.05, 1.3)
  chime       | :wall              | 2.66       | (-46.0, -2.0)        | (0.03, 0.8)
  glint       | :wall              | 4.87       | (-60.0, -6.0)        | (0.02, 0.45)
}

// The crumb rises by an octave as it's packed tight. The walls end near the hole's own chord.
table pitch_range(material: Material, spot: Spot) -> (F64, F64) {
  :crumb | :belly => (76.0, 152.0)
  :crumb | :side  => (118.0, 236.0)
  :crumb | :rim   => (168.0, 336.0)
  :wall  | :belly => (470.0, 1176.0)
  :wall  | :side  => (627.0, 1568.0)
  :wall  | :rim   => (790.0, 1976.0)
}

// The walls thin steadily, from 0 to 1.
fn thinness(shape: Shape) -> F64 { F64(shape) / F64(100 * percent) }

// The hollow opens early, from 0 to 1.
fn hollowness(shape: Shape) -> F64 { 1.0 - (1.0 - thinness(shape)).powi(2) }

// Equal steps multiply the value by equal ratios, which the ear hears as equal changes.
fn slide(range: (F64, F64), progress: F64) -> F64 { range.0 * (range.1 / range.0).pow(progress) }

fn Partial.level(self, shape: Shape) -> F64 {
  decibels = @decibels.0 + (@decibels.1 - @decibels.0) * thinness(shape)
  F64.pow(10.0, decibels / 20.0)
}

// A clink is higher and longer than a thud, so it needs less amplitude to seem as loud.
fn loudness(shape: Shape) -> F64 { slide((0.6, 0.22), thinness(shape)) }

// The hollow has one, and each spot has one for each partial.
pub const mode_count = 1 + Spot.all.size * Partial.all.size

// The same modes, in the same order, for every shape.
pub fn modes(shape: Shape) -> List<Mode> {
  claim result.size == mode_count

  gain = loudness(shape) / Partial.all.sum(partial => partial.level(shape).powi(2)).sqrt()
  var all: List<Mode> = [hollow_mode(shape)]
  for spot in Spot.all {
    for partial in Partial.all {
      all.push(Mode {
        hertz: slide(pitch_range(partial.material, spot), thinness(shape)) * partial.ratio,
        ring_seconds: slide(partial.seconds, thinness(shape)),
        level: partial.level(shape) * gain,
        spot,
      })
    }
  }

  all
}

// The air in the hollow pops like a cupped hand, deeper and longer as the hollow grows. It's at
// its plainest midway, before the china drowns it out.
fn hollow_mode(shape: Shape) -> Mode {
  opened = hollowness(shape)
  from_midway = (thinness(shape) - 0.5) / 0.32
  Mode {
    hertz: slide((760.0, 440.0), opened),
    ring_seconds: slide((0.04, 0.2), opened),
    level: 0.7 * loudness(shape) * (-from_midway * from_midway).exp(),
    spot: none,
  }
}

pub fn contact(shape: Shape) -> Contact {
  Contact {
    cutoff_hertz: slide((450.0, 7000.0), thinness(shape)),
    ring_seconds: slide((0.09, 0.012), thinness(shape)),
    level: 0.35 * loudness(shape),
  }
}
