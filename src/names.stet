// Names for people and houses. They follow from the tree as it stands, with no dice, so that a
// preview names a new house just as the real event would.
import ./family { House, Sex, Temper, Tree }

const men = split_words("""
  Aldric Anselm Bardo Benet Berrin Bram Cadoc Caspar Corin Dagan Doran Edric Emeric Evrard Falk
  Ferrant Garrick Gaspard Godwin Hale Hamon Hugo Idris Ivo Jarl Joss Kester Lambert Leof Lothar
  Lucan Madoc Merrick Niall Odo Orrin Osric Otho Piers Quentin Rafe Ranulf Roderic Rowan Sandor
  Sigmar Stellan Tancred Theo Tobren Torvald Ulric Urien Valko Vidar Waleran Wendel Wystan Yorick Zoltan
  """)

const women = split_words("""
  Adela Agnes Alys Amice Aveline Berta Brenna Bryde Cecily Clarice Dagny Delia Edith Elowen Emma
  Estrid Fenna Freya Gisela Greta Gwen Hawise Helewis Hilde Idony Ilse Imogen Isaude Jehane Jutta
  Katrin Kerra Leda Linnet Lisbet Mabel Maren Maud Mirel Nesta Nerys Odile Orla Petra Philippa
  Rhian Rohese Sabine Senna Sigrid Sybil Tamsin Thyra Una Ursula Vesna Willa Yrsa Ysolde Zora
  """)

const house_starts =
  split_words("Ash Bram Cal Dun Eld Fal Grim Hol Kes Lor Mar Nor Rav Sel Thorn Vey Wyn")

const house_ends = split_words("combe ric wick mont dale hart more stane by croft ley")

fn split_words(text: Str) -> List<Text> { text.words().map(word => copy word) }

// Returns a name that as few living people have as any.
pub fn given_name(tree: Tree, sex: Sex) -> Text {
  var bearers = Map<Text, Int>()
  for person in tree.people {
    if person.died is none { bearers.increment(person.name) }
  }

  pool = if sex is :male { men } else { women }
  start = (tree.now % pool.size * 37) % pool.size
  (pool[start..] + pool[..start]).min_by(name => bearers.get(name) else 0)
    else panic("there are names to choose from")
}

pub fn new_house(tree: Tree) -> House {
  // The two lists' sizes have no common factor, so every pair is used before one is repeated.
  number = tree.houses.size
  House {
    name: house_starts[number % house_starts.size] + house_ends[number % house_ends.size],
    temper: Temper.all[number % Temper.all.size],
  }
}

expect house_starts.size.gcd(house_ends.size) == 1
