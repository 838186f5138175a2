// The lands of the continent of Orrowen, and the law by which each is inherited.

pub table Law    | title: Str      | summary: Str {
  sword          | "Sword law"     | "eldest son, men only"
  sons_first     | "Rose law"      | "sons, then daughters"
  seniority      | "Elder law"     | "oldest of the house"
  partition      | "Gavel law"     | "split among children"
  distaff        | "Distaff law"   | "through mothers only"
  eldest_child   | "Firstborn law" | "eldest child"
  youngest_child | "Hearth law"    | "youngest child"
}

// Ambry, Sorrel and Quill are the three crowns of the kingdom of Tress. The lands that aren't
// crowns are counties, which bring an income and don't count toward victory.
pub table Land | title: Str | law: Law        | is_crown: Bool {
  varn         | "Varn"     | :sword          | true
  elsmere      | "Elsmere"  | :sons_first     | true
  khard        | "Khard"    | :seniority      | true
  ambry        | "Ambry"    | :partition      | true
  sorrel       | "Sorrel"   | :partition      | true
  quill        | "Quill"    | :partition      | true
  skerry       | "Skerry"   | :distaff        | true
  wrenmoor     | "Wrenmoor" | :eldest_child   | false
  lowfen       | "Lowfen"   | :youngest_child | false
  garth        | "Garth"    | :sons_first     | false
}

pub const crowns: List<Land> = Land.all.filter(land => land.is_crown)

// The law as it's stated to the player.
pub table statute(law: Law) -> Str {
  :sword          => "The eldest son inherits. Only men may reign, and a claim passes only from father to son."
  :sons_first     => "Sons inherit before daughters, and the elder before the younger. A daughter comes before her uncles."
  :seniority      => "The oldest living man or woman who was born into the ruler's house inherits."
  :partition      => "A ruler's lands in Tress are dealt out in turn among the children, eldest first. A dead child's share is dealt among that child's children. Lands that go back to different forebears are dealt separately."
  :distaff        => "The eldest child inherits, but a claim passes only from a mother. So a king is followed by his mother's line, and not by his own children."
  :eldest_child   => "The eldest child inherits, whether son or daughter."
  :youngest_child => "The youngest child inherits, whether son or daughter."
}

pub const common_law: List<Text> = [
  "Except under Elder law, a dead heir's children stand in that heir's place. If the ruler's line has died out, the search goes back a generation at a time, along the line by which the land came down. Under Sword law it goes back through the ruler's fathers, and under Distaff law through the mothers.",
  "Under Gavel law each land goes back along its own line, and stops at the nearest person, the ruler or a forebear, whose branch has an heir. Lands that stop at the same person are dealt together, in the order Ambry, Sorrel, Quill, from the eldest branch. Lands that stop at different people take no turn from each other. So a ruler's own children share all of the ruler's lands in Tress, however those came.",
  "Someone who descends by two lines, as after a cousin marriage, appears once in each land's line, and stands in the better place. But under Gavel law they take the share of each dead or cloistered forebear for whom they stand.",
  "The gentry never inherit. Nor does anyone who is in vows, though their children may.",
  "Someone who is brought home from the cloister stands in every line where its law puts them. No land moves as they come home, though a former ruler may inherit the same land again. Nobody takes vows twice.",
  "If a law finds nobody, the ruler's nearest blood inherits and founds a new line: descendants first, then the parents and their descendants, and so on, the nearer generation and then the elder first. Under Sword law it must still be a man. If there's no kin at all, a new house is raised.",
]

expect crowns.size == 7
