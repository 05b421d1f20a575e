// The jobs on offer. Each has a berg, a port that has ordered it, and the sea between them.
import ./coast { Island }
import ./sea { Eddy, Sea, Stream }
import ./vector { Vector }
import ./weather { Gale, Weather }

// The berg is delivered once its middle is this near the anchorage.
pub const anchorage_radius = 280.0

pub type Contract = cold_river | kettles | teeth

// `tons` is the berg's starting weight. Delivering `order` earns a star, as do `good` and `best`.
pub data Terms { title: Str, port: Str, brief: Str, tons: Size, order: Int, good: Int, best: Int }

pub data Chart { start: Vector, anchorage: Vector, sea: Sea, weather: Weather }

pub fn Contract.terms(self) -> Terms {
  match self {
    :cold_river => Terms {
      title: "The Cold River",
      port: "Port Amparo",
      brief: "A cold stream winds most of the way north. Ride it, and keep clear of the warm eddies.",
      tons: 12_000_000,
      order: 5_500_000,
      good: 7_500_000,
      best: 9_000_000,
    }
    :kettles => Terms {
      title: "The Kettles",
      port: "Santa Sed",
      brief: "Warm eddies fill the strait. Their rims can sling you north, at a price in ice.",
      tons: 14_000_000,
      order: 6_500_000,
      good: 7_500_000,
      best: 8_000_000,
    }
    :teeth => Terms {
      title: "The Teeth",
      port: "Cinder Bay",
      brief: "A small berg, a foul current, and gales among the skerries. Turn early.",
      tons: 9_000_000,
      order: 4_000_000,
      good: 5_000_000,
      best: 6_000_000,
    }
  }
}

pub fn Contract.stars_for(self, delivered: Int) -> Int {
  terms = @terms()
  [terms.order, terms.good, terms.best].count(mark => delivered >= mark)
}

pub fn Contract.chart(self) -> read Chart {
  match self {
    :cold_river => cold_river
    :kettles => kettles
    :teeth => teeth
  }
}

const cold_river = Chart {
  start: at(1500, 5200),
  anchorage: at(1900, 420),
  sea: Sea {
    streams: [
      Stream {
        middle: 1600.0,
        swing: 520.0,
        wavelength: 3900.0,
        phase: 0.9,
        half_width: 380.0,
        speed: 24.0,
      },
    ],
    eddies: [
      eddy(1560, 4150, 500, 20, 2.2), eddy(1850, 2500, 600, -22, 2.6),
      eddy(1330, 1150, 500, 20, 2.8),
    ],
    islands: [island(640, 3500, 150), island(2760, 3500, 130), island(2640, 2350, 170)],
  },
  weather: Weather { prevailing: at(32, -8) },
}

const kettles = Chart {
  start: at(2200, 5200),
  anchorage: at(1000, 420),
  sea: Sea {
    streams: [
      Stream {
        middle: 2620.0,
        swing: 130.0,
        wavelength: 2600.0,
        phase: 0.0,
        half_width: 260.0,
        speed: 16.0,
      },
    ],
    eddies: [
      eddy(2200, 4300, 500, 32, 2.4),
      eddy(1150, 3900, 520, -32, 2.4),
      eddy(1950, 3000, 540, 34, 2.8),
      eddy(850, 2450, 500, -32, 2.8),
      eddy(2450, 1900, 520, -30, 3.0),
      eddy(1500, 1450, 520, 34, 3.0),
    ],
    islands: [island(600, 4850, 170), island(2350, 900, 160)],
  },
  weather: Weather {
    prevailing: at(-40, 14),
    gales: [Gale { start: at(-900, 2500), radius: 700.0 }],
  },
}

const teeth = Chart {
  start: at(900, 5200),
  anchorage: at(2300, 420),
  sea: Sea {
    streams: [
      Stream {
        middle: 1750.0,
        swing: 380.0,
        wavelength: 5200.0,
        phase: 1.2,
        half_width: 330.0,
        speed: -22.0,
      },
      Stream {
        middle: 800.0,
        swing: 240.0,
        wavelength: 2700.0,
        phase: 0.4,
        half_width: 290.0,
        speed: 26.0,
      },
    ],
    eddies: [
      eddy(2450, 3900, 520, 24, 2.4), eddy(1350, 2750, 430, 24, 2.6), eddy(800, 1050, 520, 26, 3.0),
      eddy(2550, 1500, 450, 24, 3.0),
    ],
    islands: [
      island(1130, 4350, 130),
      island(400, 3950, 110),
      island(1080, 3500, 140),
      island(620, 2850, 100),
      island(2250, 2650, 170),
      island(1180, 1900, 130),
      island(1900, 1850, 110),
      island(1620, 950, 140),
    ],
  },
  weather: Weather {
    prevailing: at(48, 18),
    gales: [
      Gale { start: at(-300, 3800), radius: 750.0 },
      Gale { start: at(-1300, 1600), radius: 750.0 },
    ],
  },
}

fn at(x: Int, y: Int) -> Vector { Vector { x: F64(x), y: F64(y) } }

fn eddy(x: Int, y: Int, radius: Int, swirl: Int, heat: F64) -> Eddy {
  Eddy { home: at(x, y), radius: F64(radius), swirl: F64(swirl), heat }
}

fn island(x: Int, y: Int, radius: Int) -> Island {
  Island { center: at(x, y), radius: F64(radius) }
}

claim every contract: Contract {
  0 < contract.terms().order < contract.terms().good < contract.terms().best < contract.terms().tons
}
