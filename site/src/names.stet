import unicode
import ./rules/constellations { Constellation }
import ./rules/space

// Each family of glowworms is named for a star.
const star_names: List<Text> = """
  Vega Mira Altair Deneb Rigel Spica Capella Sirius Antares Canopus Procyon Pollux Castor Regulus
  Arcturus Alcor Mizar Alcyone Maia Electra Merope Taygeta Atlas Pleione Celaeno Hadar Acrux Mimosa
  Gacrux Adhara Shaula Bellatrix Elnath Alnilam Alnair Alioth Mirfak Dubhe Wezen Sargas Avior Alkaid
  Atria Alhena Polaris Mirzam Alphard Hamal Diphda Nunki Menkent Mirach Saiph Kochab Algol Almach
  Naos Suhail Sadr Eltanin Schedar Mintaka Caph Izar Merak Enif Ankaa Sabik Aludra Markab Zosma
  Arneb Ascella Phact Lesath Tarazed Porrima Cursa Nihal Tejat Albireo Thuban Sheliak Zaniah
  """.words()
  .list()
  .map(name => name.utf8_lossy())

pub fn of_family(family: Size) -> Text { star_names[family % star_names.size] }

const constellation_names: List<Text> = """
  Eel Wētā Lantern Canoe Fern Heron Ferryman Ladle Moth Kettle Crayfish Owl Net Oar Spindle Bat
  Comb Key Wren Ladder Snail Weaver Harp Trout Anchor Candle Fantail Spider Hook Bell Kiwi Sleeper
  Needle Reed Mayfly Bridge Gecko Feather Basket Flute Kingfisher Acorn Swan Thimble Kite Diver Hare
  """.words()
  .list()
  .map(name => name.utf8_lossy())

// A constellation's name comes from its first perch, so it lasts as other stars come and go.
// If an earlier one or the keeper has that name, it takes the next that's free.
pub fn of_constellations(found: [Constellation], keepers: [Text]) -> List<Text> {
  reserved = keepers.map(name => unicode.name_key(name))
  var chosen = List<Int>()
  for constellation in found {
    var choice = constellation.stars[0].index() % constellation_names.size
    while chosen.has(choice) or reserved.has(unicode.name_key(constellation_name(choice))) {
      choice += 1
    }

    chosen.push(choice)
  }

  chosen.map(constellation_name)
}

fn constellation_name(choice: Int) -> Text {
  count = constellation_names.size
  "The {"Lesser ".repeat(choice / count)}{constellation_names[choice % count]}"
}

test "constellations that want the same name get different ones" {
  found = [0, 47, 46, 93].map(i => Constellation { stars: [space.all_spots[i]], lines: [] })
  expect of_constellations(found, []) == ["The Eel", "The Wētā", "The Hare", "The Lesser Eel"]
  expect of_constellations(found, ["THE WĒTĀ", "the lesser eel"])
    == ["The Eel", "The Lantern", "The Hare", "The Lesser Wētā"]
}

expect of_family(1) == "Mira"
expect Set.of(star_names).size == star_names.size
