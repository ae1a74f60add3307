// Each species' colors. In several, the females are pale and the males are dark.
import ../rules/gibbon { Gibbon }
import ../rules/species { Species }
import ./color { Color, hex }

pub type Marking = ring | brows | cheeks

// `trim` is the color of the marking round the face.
pub data Coat { fur: Color, trim: Color, hands: Color, marking: Marking }

// The colors are given as 0xRRGGBB.
data Colors { male: Int, female: Int, infant: Int, marking: Marking, has_pale_hands: Bool = false }

table colors_of(species: Species) -> Colors {
  :lar            => Colors { male: 0x33241d, female: 0xa96f3a, infant: 0xe0aa5c, marking: :ring, has_pale_hands: true }
  :agile          => Colors { male: 0x2b201c, female: 0x77492a, infant: 0xc98b48, marking: :brows }
  :yellow_cheeked => Colors { male: 0x1b1a1c, female: 0xd08f33, infant: 0xeab856, marking: :cheeks }
  :silvery        => Colors { male: 0x646b74, female: 0x878d94, infant: 0xc9c6bd, marking: :ring }
  :pileated       => Colors { male: 0x1e1b1b, female: 0x9a8a74, infant: 0xd9b983, marking: :ring, has_pale_hands: true }
  :hoolock        => Colors { male: 0x1a161f, female: 0x9c6a45, infant: 0xe6cba2, marking: :brows }
  :hainan         => Colors { male: 0x14151c, female: 0xc2933f, infant: 0xf0c566, marking: :cheeks }
}

pub fn coat_of(species: Species, gibbon: Gibbon) -> Coat {
  colors = colors_of(species)
  fur = match gibbon {
    :father => hex(colors.male)
    :brother => hex(colors.male).toward(hex(colors.female), 0.25)
    :mother => hex(colors.female)
    :sister => hex(colors.female).toward(hex(colors.male), 0.25)
    :grandmother => hex(colors.female).toward(hex(0x9a9690), 0.55)
    :little_one => hex(colors.infant)
  }

  trim = hex(if colors.marking == :cheeks { 0xf5d283 } else { 0xf7f0e1 })
  hands = if colors.has_pale_hands { trim } else { fur.darker(0.45) }
  Coat { fur, trim, hands, marking: colors.marking }
}
