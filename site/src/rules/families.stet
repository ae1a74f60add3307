// Every family that can be played, in the order that they're met. The first seven are named for
// their species. The sixty wild ones were drawn at random, and these were kept because they have
// what wild.tests asks of them, and keep every promise that's tested of the seven.
import ./checked { CheckedFamily, check }
import ./clearing { Give, Setting }
import ./crossing { Family }
import ./gibbon { Gibbon }
import ./species { Species }

// - A score is saved under its row's name, and an address has a wild row's number. So don't rename
//   a row or move one.
// - The columns from `width` to `wind` are its Setting, where `near` and `far` are the periods.
// - `releases` are the ticks to let go at. After any retuning, solver.tests can find new ones.
pub table FamilyId | species: Species | width: F64 | rise: F64 | give: Give | near: F64 | far: F64
    | wind: F64 | mark: F64 | members: List<Gibbon> | releases: List<Int> {
  lar            | :lar            | 325.0 | 0.0   | 3.0  | 2.6 | 2.6 | 3.0  | 46.0 | [:mother, :little_one]                                  | [136, 348]
  agile          | :agile          | 335.0 | 0.0   | 2.4  | 2.6 | 2.6 | 4.0  | 50.0 | [:father, :mother, :little_one]                         | [144, 413, 635]
  yellow_cheeked | :yellow_cheeked | 345.0 | 0.0   | 1.8  | 2.6 | 2.6 | 14.0 | 54.0 | [:father, :mother, :brother, :little_one]               | [144, 417, 1051, 1277]
  silvery        | :silvery        | 300.0 | 30.0  | 1.6  | 2.6 | 2.6 | 7.0  | 54.0 | [:grandmother, :brother, :mother, :little_one]          | [156, 406, 652, 898]
  pileated       | :pileated       | 345.0 | 0.0   | 1.6  | 2.8 | 2.3 | 4.0  | 54.0 | [:father, :sister, :mother, :brother, :little_one]      | [144, 391, 871, 1131, 1365]
  hoolock        | :hoolock        | 390.0 | -35.0 | 1.6  | 3.0 | 3.0 | 4.0  | 62.0 | [:father, :mother, :grandmother, :sister, :little_one]  | [142, 430, 1226, 1527, 1782]
  hainan         | :hainan         | 348.0 | 0.0   | 1.25 | 2.6 | 2.7 | 10.0 | 58.0 | [:father, :mother, :grandmother, :brother, :sister, :little_one] | [144, 418, 680, 1300, 1897, 2130]
  wild_1         | :agile          | 345.0 | -25.0 | 2.9  | 2.6 | 2.5 | 2.0  | 43.0 | [:brother, :sister, :little_one]                        | [118, 383, 611]
  wild_2         | :lar            | 355.0 | 15.0  | 1.6  | 3.2 | 2.8 | 14.0 | 62.0 | [:grandmother, :mother, :little_one]                    | [153, 441, 712]
  wild_3         | :hainan         | 350.0 | -25.0 | 1.8  | 2.5 | 2.5 | 2.0  | 43.0 | [:father, :grandmother, :little_one]                    | [142, 436, 648]
  wild_4         | :yellow_cheeked | 395.0 | 10.0  | 2.5  | 3.3 | 2.8 | 14.0 | 62.0 | [:mother, :father, :little_one]                         | [369, 666, 960]
  wild_5         | :silvery        | 370.0 | -30.0 | 1.8  | 2.9 | 3.2 | 2.0  | 62.0 | [:grandmother, :father, :little_one]                    | [152, 453, 692]
  wild_6         | :pileated       | 330.0 | 0.0   | 2.9  | 3.0 | 2.6 | 2.0  | 53.0 | [:mother, :brother, :little_one]                        | [137, 802, 1059]
  wild_7         | :hoolock        | 415.0 | -50.0 | 2.4  | 3.3 | 2.7 | 14.0 | 62.0 | [:brother, :grandmother, :little_one]                   | [320, 642, 922]
  wild_8         | :lar            | 370.0 | -45.0 | 2.4  | 3.1 | 3.1 | 2.0  | 40.0 | [:sister, :father, :little_one]                         | [106, 418, 675]
  wild_9         | :yellow_cheeked | 400.0 | -50.0 | 1.3  | 2.5 | 2.6 | 7.0  | 62.0 | [:sister, :father, :grandmother, :little_one]           | [106, 424, 1000, 1211]
  wild_10        | :pileated       | 325.0 | 5.0   | 1.7  | 2.4 | 2.9 | 4.0  | 59.0 | [:grandmother, :father, :mother, :little_one]           | [154, 432, 682, 894]
  wild_11        | :silvery        | 295.0 | 30.0  | 3.0  | 2.9 | 2.9 | 11.0 | 49.0 | [:sister, :brother, :little_one]                        | [109, 767, 1012]
  wild_12        | :hainan         | 320.0 | -5.0  | 1.4  | 2.6 | 2.0 | 10.0 | 39.0 | [:mother, :brother, :father, :little_one]               | [136, 391, 673, 1216]
  wild_13        | :agile          | 365.0 | -10.0 | 1.3  | 2.7 | 3.0 | 5.0  | 62.0 | [:mother, :father, :grandmother, :little_one]           | [135, 427, 701, 946]
  wild_14        | :hoolock        | 360.0 | -5.0  | 2.9  | 3.2 | 3.2 | 12.0 | 55.0 | [:father, :brother, :little_one]                        | [143, 814, 1107]
  wild_15        | :pileated       | 320.0 | 20.0  | 2.2  | 2.6 | 2.7 | 9.0  | 62.0 | [:grandmother, :brother, :father, :little_one]          | [155, 406, 661, 905]
  wild_16        | :lar            | 400.0 | -50.0 | 2.9  | 3.2 | 3.5 | 9.0  | 62.0 | [:sister, :mother, :little_one]                         | [106, 883, 1136]
  wild_17        | :agile          | 320.0 | 10.0  | 1.3  | 2.6 | 2.6 | 6.0  | 54.0 | [:mother, :father, :brother, :little_one]               | [137, 415, 1046, 1268]
  wild_18        | :yellow_cheeked | 375.0 | -55.0 | 1.3  | 2.9 | 3.3 | 16.0 | 43.0 | [:sister, :mother, :brother, :little_one]               | [106, 415, 1088, 1333]
  wild_19        | :hainan         | 315.0 | 0.0   | 1.2  | 2.3 | 2.3 | 15.0 | 42.0 | [:grandmother, :mother, :sister, :little_one]           | [154, 428, 668, 868]
  wild_20        | :silvery        | 385.0 | -20.0 | 2.0  | 3.0 | 3.0 | 9.0  | 62.0 | [:father, :grandmother, :mother, :little_one]           | [142, 442, 1157, 1405]
  wild_21        | :hoolock        | 300.0 | 35.0  | 2.1  | 2.6 | 2.3 | 4.0  | 62.0 | [:brother, :grandmother, :little_one, :father]          | [120, 401, 618, 1117]
  wild_22        | :lar            | 355.0 | -15.0 | 1.2  | 2.8 | 2.8 | 1.0  | 62.0 | [:sister, :mother, :father, :little_one]                | [107, 404, 679, 927]
  wild_23        | :yellow_cheeked | 410.0 | -40.0 | 1.3  | 2.9 | 2.9 | 12.0 | 62.0 | [:sister, :mother, :grandmother, :little_one]           | [106, 414, 712, 965]
  wild_24        | :silvery        | 385.0 | -20.0 | 2.1  | 3.1 | 3.1 | 2.0  | 62.0 | [:mother, :sister, :little_one, :brother]               | [135, 400, 694, 1169]
  wild_25        | :pileated       | 350.0 | -15.0 | 1.2  | 2.4 | 2.4 | 1.0  | 61.0 | [:father, :sister, :brother, :mother, :little_one]      | [143, 393, 642, 887, 1112]
  wild_26        | :hoolock        | 405.0 | -20.0 | 1.6  | 3.3 | 3.3 | 8.0  | 62.0 | [:grandmother, :little_one, :brother, :mother]          | [151, 405, 885, 1645]
  wild_27        | :agile          | 345.0 | -5.0  | 2.0  | 2.8 | 3.4 | 5.0  | 56.0 | [:brother, :mother, :father, :little_one]               | [119, 871, 1156, 1388]
  wild_28        | :hainan         | 370.0 | -50.0 | 1.2  | 3.1 | 3.1 | 5.0  | 44.0 | [:mother, :sister, :little_one, :father]                | [134, 403, 689, 1231]
  wild_29        | :silvery        | 320.0 | -5.0  | 1.2  | 2.2 | 2.1 | 3.0  | 41.0 | [:grandmother, :mother, :little_one, :father]           | [153, 428, 854, 1125]
  wild_30        | :yellow_cheeked | 355.0 | -10.0 | 1.6  | 3.2 | 3.5 | 1.0  | 61.0 | [:sister, :father, :mother, :brother, :little_one]      | [108, 901, 1408, 1714, 1966]
  wild_31        | :hainan         | 380.0 | -50.0 | 1.8  | 2.8 | 2.8 | 6.0  | 43.0 | [:father, :mother, :little_one, :brother]               | [141, 426, 661, 1123]
  wild_32        | :lar            | 325.0 | 20.0  | 1.0  | 2.6 | 2.6 | 10.0 | 62.0 | [:grandmother, :brother, :little_one, :father, :sister, :mother] | [155, 412, 631, 1396, 1660, 1911]
  wild_33        | :hoolock        | 385.0 | -45.0 | 1.5  | 2.8 | 2.8 | 14.0 | 45.0 | [:father, :sister, :mother, :brother, :little_one]      | [141, 401, 1147, 1440, 1675]
  wild_34        | :agile          | 285.0 | 45.0  | 1.6  | 3.1 | 3.1 | 12.0 | 62.0 | [:grandmother, :little_one, :mother, :brother]          | [156, 397, 893, 1556]
  wild_35        | :pileated       | 375.0 | -20.0 | 1.4  | 2.9 | 2.8 | 16.0 | 62.0 | [:father, :little_one, :mother, :grandmother, :sister]  | [142, 369, 1111, 1394, 1609]
  wild_36        | :hoolock        | 405.0 | -45.0 | 1.7  | 3.3 | 2.7 | 14.0 | 62.0 | [:mother, :grandmother, :little_one, :sister]           | [368, 682, 965, 1577]
  wild_37        | :lar            | 360.0 | 0.0   | 1.6  | 2.9 | 2.9 | 7.0  | 62.0 | [:father, :brother, :little_one, :grandmother, :sister] | [143, 811, 1048, 1856, 2120]
  wild_38        | :agile          | 405.0 | -50.0 | 1.7  | 3.3 | 3.3 | 10.0 | 62.0 | [:sister, :mother, :little_one, :grandmother]           | [106, 883, 1141, 1971]
  wild_39        | :yellow_cheeked | 355.0 | 15.0  | 1.0  | 3.2 | 3.2 | 7.0  | 62.0 | [:brother, :grandmother, :mother, :little_one, :father] | [118, 422, 1143, 1414, 2181]
  wild_40        | :silvery        | 315.0 | 15.0  | 1.3  | 3.0 | 3.4 | 15.0 | 46.0 | [:mother, :sister, :father, :grandmother, :brother, :little_one] | [138, 562, 870, 1645, 2519, 2759]
  wild_41        | :pileated       | 385.0 | -30.0 | 1.4  | 3.0 | 3.3 | 9.0  | 62.0 | [:mother, :grandmother, :father, :sister, :little_one]  | [135, 443, 718, 1139, 1385]
  wild_42        | :hainan         | 325.0 | 5.0   | 1.7  | 2.8 | 2.8 | 1.0  | 51.0 | [:brother, :mother, :grandmother, :sister, :little_one] | [119, 395, 657, 1045, 1278]
  wild_43        | :yellow_cheeked | 385.0 | -55.0 | 1.3  | 3.2 | 3.1 | 14.0 | 45.0 | [:grandmother, :father, :brother, :mother, :little_one] | [151, 455, 899, 1240, 1498]
  wild_44        | :agile          | 370.0 | -15.0 | 1.2  | 3.1 | 3.0 | 6.0  | 62.0 | [:father, :grandmother, :mother, :sister, :little_one]  | [142, 442, 1154, 1386, 1771]
  wild_45        | :pileated       | 295.0 | 40.0  | 1.1  | 2.5 | 2.5 | 2.0  | 62.0 | [:father, :mother, :grandmother, :sister, :brother, :little_one] | [146, 405, 662, 1231, 1855, 2065]
  wild_46        | :hainan         | 340.0 | 30.0  | 1.6  | 3.2 | 3.5 | 13.0 | 62.0 | [:father, :mother, :sister, :grandmother, :little_one]  | [145, 887, 1117, 1936, 2208]
  wild_47        | :lar            | 370.0 | 0.0   | 1.6  | 2.7 | 2.7 | 8.0  | 62.0 | [:grandmother, :father, :mother, :brother, :little_one] | [153, 443, 702, 1326, 1573]
  wild_48        | :silvery        | 385.0 | -20.0 | 1.8  | 3.2 | 3.5 | 2.0  | 62.0 | [:brother, :mother, :father, :sister, :little_one]      | [118, 881, 1173, 1581, 1846]
  wild_49        | :hoolock        | 370.0 | 15.0  | 1.2  | 3.3 | 3.0 | 14.0 | 62.0 | [:brother, :father, :sister, :grandmother, :little_one] | [118, 417, 1200, 1521, 1816]
  wild_50        | :pileated       | 355.0 | -30.0 | 1.0  | 2.8 | 2.8 | 1.0  | 50.0 | [:father, :mother, :grandmother, :sister, :little_one]  | [142, 424, 690, 1085, 1632]
  wild_51        | :agile          | 320.0 | 40.0  | 1.2  | 3.3 | 3.3 | 6.0  | 62.0 | [:mother, :father, :brother, :sister, :little_one]      | [138, 909, 1565, 1970, 2258]
  wild_52        | :hainan         | 330.0 | 15.0  | 1.9  | 2.8 | 3.4 | 4.0  | 60.0 | [:sister, :grandmother, :mother, :brother, :little_one] | [109, 407, 1125, 1993, 2272]
  wild_53        | :lar            | 350.0 | 15.0  | 1.0  | 3.3 | 2.7 | 10.0 | 62.0 | [:father, :mother, :brother, :sister, :little_one]      | [144, 428, 856, 1697, 2318]
  wild_54        | :yellow_cheeked | 360.0 | 15.0  | 1.7  | 3.2 | 3.5 | 3.0  | 62.0 | [:sister, :mother, :grandmother, :father, :little_one]  | [108, 862, 1153, 1901, 2180]
  wild_55        | :hoolock        | 295.0 | 40.0  | 1.4  | 3.1 | 2.6 | 8.0  | 62.0 | [:grandmother, :mother, :brother, :sister, :father, :little_one] | [156, 419, 839, 1103, 1598, 2186]
  wild_56        | :silvery        | 290.0 | 25.0  | 1.0  | 2.9 | 3.5 | 15.0 | 49.0 | [:sister, :father, :mother, :brother, :little_one]      | [109, 878, 1603, 1850, 2474]
  wild_57        | :agile          | 375.0 | -10.0 | 1.3  | 3.3 | 3.3 | 12.0 | 62.0 | [:father, :brother, :grandmother, :sister, :little_one] | [142, 415, 1222, 2026, 2287]
  wild_58        | :pileated       | 295.0 | 45.0  | 1.2  | 3.0 | 3.4 | 4.0  | 62.0 | [:brother, :father, :mother, :sister, :grandmother, :little_one] | [121, 885, 1607, 2008, 2851, 3144]
  wild_59        | :lar            | 380.0 | -35.0 | 1.7  | 3.3 | 3.5 | 13.0 | 52.0 | [:brother, :grandmother, :father, :sister, :little_one] | [117, 955, 1747, 2544, 2796]
  wild_60        | :hoolock        | 340.0 | 25.0  | 1.5  | 3.0 | 3.3 | 3.0  | 62.0 | [:father, :grandmother, :sister, :mother, :brother, :little_one] | [145, 960, 1232, 1952, 2612, 2886]
}

const named_count = 7

pub const named_families: List<FamilyId> = FamilyId.all[..named_count]
pub const wild_families: List<FamilyId> = FamilyId.all[named_count..]

pub fn FamilyId.is_wild(self) -> Bool { Int(self) >= named_count }

// Its place among the seven, or among the wild ones, counting from 1.
pub fn FamilyId.number(self) -> Int {
  Int(self) + 1 - if @is_wild() { named_count } else { 0 }
}

pub fn FamilyId.next(self) -> FamilyId? { FamilyId.all.get(Int(self) + 1) }

// Whether taking each first chance leaves Little One without one.
pub fn FamilyId.needs_planning(self) -> Bool { @is_wild() and @number() > 40 }

pub fn FamilyId.checked(self) -> CheckedFamily { checked_families[Int(self)] }
pub fn FamilyId.family(self) -> Family { @checked().family }

// This is worked out as the page is built, and the build fails if a family has no way across.
const checked_families: List<CheckedFamily> = FamilyId.all.map(id => {
  check(id.draft(), id.releases) else panic("the family {id.name} is stranded")
})

fn FamilyId.draft(self) -> Family {
  setting = Setting {
    width: @width,
    give: @give,
    rise: @rise,
    near_period: @near,
    far_period: @far,
    wind: @wind,
  }

  Family { members: @members, setting, mark: @mark }
}
