// Each family of glowworms is named for a star.
const star_names: List<Text> = """
  Vega Mira Altair Deneb Rigel Spica Capella Sirius Antares Canopus Procyon Pollux Castor Regulus
  Arcturus Alcor Mizar Alcyone Maia Electra Merope Taygeta Atlas Pleione Celaeno Hadar Acrux Mimosa
  Gacrux Adhara Shaula Bellatrix Elnath Alnilam Alnair Alioth Mirfak Dubhe Wezen Sargas Avior Alkaid
  Atria Alhena Polaris Mirzam Alphard Hamal Diphda Nunki Menkent Mirach Saiph Kochab Algol Almach
  Naos Suhail Sadr Eltanin Schedar Mintaka Caph Izar Merak Enif Ankaa Sabik Aludra Markab Zosma
  Arneb Ascella Phact Lesath Tarazed Porrima Cursa Nihal Tejat Albireo Thuban Sheliak Zaniah
  """.words()
  .list()
  .map(name => name.utf8_lossy())

pub fn of_family(family: Size) -> Text { star_names[family % star_names.size] }

expect of_family(1) == "Mira"
expect Set.of(star_names).size == star_names.size
