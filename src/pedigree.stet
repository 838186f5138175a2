// A family tree laid out as an outline, with a row for each person.
import ./family { Id, Tree }

// `branches` is the drawing that goes before the name, such as "│ ├─".
pub data Row { person: Id, branches: Text, parent: Id? }

// Lists `root` and their descendants. A child of cousins is listed under just one parent.
pub fn rows(tree: Tree, root: Id) -> List<Row> {
  var found: List<Row> = [Row { person: root, branches: "", parent: none }], seen = Set<Id>()
  add_children(tree, root, "", edit seen, edit found)
  found
}

fn add_children(tree: Tree, parent: Id, indent: Str, edit seen: Set<Id>, edit found: List<Row>) {
  children = parent.children.filter(child => not seen.has(child))
  seen.extend(children)
  for at, person in children {
    (branch, below) = if at == children.size - 1 { ("└─", "  ") } else { ("├─", "│ ") }
    found.push(Row { person, branches: "{indent}{branch}", parent })
    add_children(tree, person, "{indent}{below}", edit seen, edit found)
  }
}

// The parent whose name this person bears.
pub fn namesake(tree: Tree, person: Id) -> Id? {
  person.parents().first_where(parent => parent.house == person.house)
}

// Where to start a tree so that it shows this person among their siblings and cousins.
pub fn root_for(tree: Tree, person: Id) -> Id {
  parent = namesake(tree, person) else return person
  namesake(tree, parent) else parent
}
