// The hour and the weather that each family is met in.
import ../rules/species { Species }
import ../rules/vector { Vector }
import ./color { Color, hex }

// `shade` is the color of the nearest, darkest things, and distance fades it toward `mist`.
pub data Theme {
  sky: Color,
  mist: Color,
  shade: Color,
  leaf: Color,
  sun: Color,
  sun_at: Vector,
  // Any other number gives another skyline.
  hills: F64 = 0.0,
  has_rain: Bool = false,
  has_stars: Bool = false,
}

pub fn theme_of(species: Species) -> Theme {
  match species {
    :lar => Theme {
      sky: hex(0x4b8f96),
      mist: hex(0xfbd9ae),
      shade: hex(0x12302f),
      leaf: hex(0x3f7d55),
      sun: hex(0xfff3d6),
      sun_at: Vector { x: 10.0, y: 40.0 },
    }
    :agile => Theme {
      sky: hex(0x3c8fb0),
      mist: hex(0xe2efcf),
      shade: hex(0x0f3129),
      leaf: hex(0x4c9148),
      sun: hex(0xfffbe3),
      sun_at: Vector { x: -50.0, y: 0.0 },
      hills: 1.0,
    }
    :yellow_cheeked => Theme {
      sky: hex(0x4a83b8),
      mist: hex(0xf3e6c0),
      shade: hex(0x1f2f22),
      leaf: hex(0x7c9436),
      sun: hex(0xfffdf0),
      sun_at: Vector { x: 40.0, y: -10.0 },
      hills: 2.2,
    }
    :silvery => Theme {
      sky: hex(0x4f6f78),
      mist: hex(0xb9cfc6),
      shade: hex(0x0d2628),
      leaf: hex(0x2f7561),
      sun: hex(0xcfdfd6),
      sun_at: Vector { x: 20.0, y: 10.0 },
      hills: 3.5,
      has_rain: true,
    }
    :pileated => Theme {
      sky: hex(0xb5673f),
      mist: hex(0xfbdf9f),
      shade: hex(0x2e2616),
      leaf: hex(0x8c7c2a),
      sun: hex(0xfff6cf),
      sun_at: Vector { x: 60.0, y: 50.0 },
      hills: 4.6,
    }
    :hoolock => Theme {
      sky: hex(0x5d5391),
      mist: hex(0xf5a888),
      shade: hex(0x231a36),
      leaf: hex(0x6b4a6e),
      sun: hex(0xffddab),
      sun_at: Vector { x: 0.0, y: 110.0 },
      hills: 5.9,
    }
    :hainan => Theme {
      sky: hex(0x16284d),
      mist: hex(0x6f95b5),
      shade: hex(0x071424),
      leaf: hex(0x25566a),
      sun: hex(0xe9f0ea),
      sun_at: Vector { x: 0.0, y: 0.0 },
      hills: 8.0,
      has_stars: true,
    }
  }
}

// The color of something that's `distance` away, from 0 to 1.
pub fn Theme.haze(self, distance: F64) -> Color {
  @shade
    .toward(@leaf, min(distance * 1.2, 0.5))
    .toward(@mist.toward(@sky, 0.25 + 0.7 * (1.0 - distance)), distance)
}
