// The families, in the order that they're met. Each is a real species of gibbon.
import ./checked { CheckedFamily, check }
import ./clearing { Setting }
import ./crossing { Family }

pub table Species | title: Str       | hint: Str {
  lar             | "Lar"            | "Mother goes first, and her leap lends Little One a swing."
  agile           | "Agile"          | "A leap can add to the swing that's there, or use it up."
  yellow_cheeked  | "Yellow-cheeked" | "The wind is up, and it leans on both trees."
  silvery         | "Silvery"        | "The far bough is higher. Grandmother takes her time."
  pileated        | "Pileated"       | "These two trees keep different time, and drift in and out of step."
  hoolock         | "Hoolock"        | "Sister is too light to lend much. Build up the swing before her turn."
  hainan          | "Hainan"         | "The rarest of all, and there are six to get across."
}

fn Species.draft(self) -> Family {
  match self {
    :lar => Family {
      members: [:mother, :little_one],
      setting: Setting { width: 325.0, give: 3.0, wind: 3.0 },
      mark: 46.0,
    }
    :agile => Family {
      members: [:father, :mother, :little_one],
      setting: Setting { width: 335.0, give: 2.4 },
      mark: 50.0,
    }
    :yellow_cheeked => Family {
      members: [:father, :mother, :brother, :little_one],
      setting: Setting { width: 345.0, give: 1.8, wind: 14.0 },
      mark: 54.0,
    }
    :silvery => Family {
      members: [:grandmother, :brother, :mother, :little_one],
      setting: Setting { width: 300.0, rise: 30.0, give: 1.6, wind: 7.0 },
      mark: 54.0,
    }
    :pileated => Family {
      members: [:father, :sister, :mother, :brother, :little_one],
      setting: Setting { width: 345.0, give: 1.6, near_period: 2.8, far_period: 2.3 },
      mark: 54.0,
    }
    :hoolock => Family {
      members: [:father, :mother, :grandmother, :sister, :little_one],
      setting: Setting { width: 390.0, rise: -35.0, give: 1.6, near_period: 3.0, far_period: 3.0 },
      mark: 62.0,
    }
    :hainan => Family {
      members: [:father, :mother, :grandmother, :brother, :sister, :little_one],
      setting: Setting { width: 348.0, give: 1.25, far_period: 2.7, wind: 10.0 },
      mark: 58.0,
    }
  }
}

// The ticks to let go at. If the rules are retuned, solver.tests can find new ones.
fn Species.releases(self) -> List<Int> {
  match self {
    :lar => [136, 348]
    :agile => [144, 413, 635]
    :yellow_cheeked => [144, 417, 1051, 1277]
    :silvery => [156, 406, 652, 898]
    :pileated => [144, 391, 871, 1131, 1365]
    :hoolock => [142, 430, 1226, 1527, 1782]
    :hainan => [144, 418, 680, 1300, 1897, 2130]
  }
}

// This is worked out as the page is built, and the build fails if a family has no way across.
const checked_families: List<CheckedFamily> = Species.all.map(species => {
  check(species.draft(), species.releases()) else panic("the {species.title} family is stranded")
})

pub fn Species.checked(self) -> CheckedFamily { checked_families[Int(self)] }
pub fn Species.family(self) -> Family { @checked().family }
