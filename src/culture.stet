// The Orrun, a river people, and the things that they made. Their rulers and fashions are drawn
// afresh for each town, and the player's handbook lists them.
import random { Rng }

// The Orrun counted their years from 0 to this one, and then their records stop.
pub const last_year = 600

pub type Year = Int

// A reign or a fashion, which includes both of its years.
pub data Period { name: Text, from: Year, to: Year }

// A sequence of periods that finds can be dated by.
pub type Series = rulers | wares | brooches

// `life` is the most years that one is usually kept for.
pub table Form | series: Series? | life: Int | noun: Str {
  sherd        | :wares          | 15        | "sherd"
  coin         | :rulers         | 40        | "coin"
  brooch       | :brooches       | 30        | "brooch"
  bone         | none            | 3         | "butchered bone"
  loom_weight  | none            | 0         | "loom weight"
  figurine     | none            | 0         | "heron figurine"
  waster       | :wares          | 0         | "kiln waster"
  carving      | :rulers         | 0         | "carved stone"
  chippings    | none            | 0         | "mason's chippings"
}

// `style` is the reign or fashion that the thing shows, which is all that a player can date it by.
pub data Thing { form: Form, made: Year, style: Period? }

pub fn Thing.name(self) -> Text {
  style = @style else return @form.noun
  if @form.series == :rulers { "{@form.noun} of {style.name}" } else { "{style.name} {@form.noun}" }
}

// What tells a layer's use comes first, then whatever can be dated, and last the bone.
table shelf(form: Form) -> Int {
  :loom_weight => 0
  :figurine    => 1
  :chippings   => 2
  :sherd or :coin or :brooch or :waster or :carving => 3
  :bone        => 4
}

// The key that finds are sorted by wherever they're shown, with the newest style first. It goes by
// looks alone, since the order of burial would give away how each find got there.
pub fn Thing.listing_key(self) -> (Int, Year, Year, Int, Str) {
  style = @style else return (shelf(@form), 0, 0, Int(@form), "")
  (shelf(@form), -style.from, style.to, Int(@form), style.name)
}

pub data Culture {
  town_name: Text,
  rulers: List<Period>,
  wares: List<Period>,
  brooches: List<Period>,
}

const ruler_names: List<Text> = [
  "Ashka", "Berun", "Dovic", "Elsha", "Gorm", "Hathe", "Ilvane", "Jorrin", "Kesh", "Luma", "Morra",
  "Nethe", "Osric", "Pell", "Runa", "Sabeth", "Tavi", "Ulm", "Vesna", "Yarro",
]

const ware_names: List<Text> = [
  "Combed", "Red-slip", "Eel-band", "Black", "Dimpled", "Reed-mark", "Salt-glaze", "Corded",
]

const brooch_names: List<Text> = ["Otter", "Wheel", "Fishbone", "Crescent", "Knot", "Beetle"]

const town_starts: List<Text> = [
  "Vel", "Har", "Osk", "Tam", "Ilm", "Bre", "Kor", "Sen", "Dun", "Ys",
]

const town_ends: List<Text> = ["anth", "umar", "eddin", "avo", "irra", "olm", "esk", "athe"]

pub fn Culture.new(edit rng: Rng) -> Culture {
  start = town_starts[rng.below(town_starts.size)]
  Culture {
    town_name: start + town_ends[rng.below(town_ends.size)],
    rulers: periods(edit rng, ruler_names, count: 16, overlap: 0),
    wares: periods(edit rng, ware_names, count: 8, overlap: 15),
    brooches: periods(edit rng, brooch_names, count: 5, overlap: 20),
  }
}

// Divides the years unevenly. Each period lingers for `overlap` years after the next has begun.
fn periods(edit rng: Rng, names: [Text], count: Size, overlap: Int) -> List<Period> {
  length = last_year / count
  var periods = List<Period>(), from = 0
  for index, name in rng.sample(names, count) {
    end = if index == count - 1 {
      last_year
    } else {
      (index + 1) * length + rng.between(-length / 3, length / 3)
    }

    periods.push(Period { name, from, to: min(end + overlap, last_year) })
    from = end + 1
  }

  periods
}

pub fn Culture.periods(self, series: Series) -> [Period] {
  match series {
    :rulers => @rulers
    :wares => @wares
    :brooches => @brooches
  }
}

// Makes a thing in one of the styles that are current in that year.
pub fn Culture.make(self, edit rng: Rng, form: Form, year: Year) -> Thing {
  claim result.made == year
  claim if result.style is some(style) { style.from <= year <= style.to }

  series = form.series else return Thing { form, made: year, style: none }
  current = @periods(series).filter(period => period.from <= year <= period.to)
  Thing { form, made: year, style: current[rng.below(current.size)] }
}

test "every year has one ruler, and a style for each form" (seed: u32) {
  var rng = random.new(seed)
  culture = Culture.new(edit rng)
  for year in 0..=last_year {
    expect culture.rulers.count(reign => reign.from <= year <= reign.to) == 1
    for form in Form.all {
      expect (culture.make(edit rng, form, year).style is none) == (form.series is none)
    }
  }
}

test "a thing is named after its style" {
  style = Period { name: "Kesh", from: 0, to: 9 }
  expect Thing { form: :coin, made: 5, style }.name() == "coin of Kesh"
  expect Thing { form: :sherd, made: 5, style }.name() == "Kesh sherd"
  expect Thing { form: :bone, made: 5, style: none }.name() == "butchered bone"
}
