// A campaign's file: a header, a checksum, and the campaign with its dice.
import bytes
import crc
import io
import system { Setting }
import ./campaign { Campaign }
import ./world { World }

const header = "Crowns by Marriage\n"

// These are half of what their types can hold. No campaign comes near them, and one that's within
// them can be played on without overflowing.
const furthest_year = 500_000_000
const largest_count = Size.largest() / 2

pub type Problem = damaged | changed_elsewhere

Problem is Shown {
  fn text(self) -> LogLine {
    match self {
      :damaged => "the file is damaged, or isn't a saved campaign"
      :changed_elsewhere => "something else has changed the file, so move it away first"
    }
  }
}

// Why `save_or_rescue` didn't leave the campaign in its own file.
pub type Mishap =
  | not_saved(io.Error)
  | rescued(cause: LogLine, Path)
  | not_rescued(cause: LogLine, io.Error)

Mishap is Shown {
  fn text(self) -> LogLine {
    match self {
      :not_saved(error) => "can't save the campaign: {error}"
      :rescued(cause, path) => "{cause}, so the campaign is saved in {path}"
      :not_rescued(cause, error) =>
        "can't save the campaign: {cause}, and saving beside it failed too: {error}"
    }
  }
}

// `known` has what the file held when it was last read or saved, and what each save since then
// tried to write, as one that fails may still have replaced it.
pub type Slot { path: Path, known: List<List<u8>> = [] }

pub fn Slot.new(path: Path) -> Slot { Slot { path } }

// Returns the folder that a campaign of this name would be saved in, if it's missing.
pub fn missing_folder(file: Setting) -> Setting? {
  // Any suffix makes this a file's name, even if it ended in a slash or a dot.
  beside: Setting = "{file}.suffix"
  folder = beside.parent_folder()
  _ = io.real_path("{folder}") catch error {
    if error.reason is :missing { return folder }
  }

  none
}

// Returns none if there's no file yet.
pub fn Slot.load(edit self) -> Campaign? {
  contents = io.read(@path) catch io.Error { reason: :missing, .. } { return none }
  game = decode(contents) else fail Problem.damaged
  @known = [contents]
  game
}

// This won't replace a file that it hasn't seen, such as one that a second copy of the game saved.
pub fn Slot.save(edit self, game: Campaign) {
  contents = encode(game)
  @known.push_unique(contents)
  io.update(@path, had => {
    if had is some(found) and not @known.any(seen => seen == found) {
      fail Problem.changed_elsewhere
    }

    contents
  })

  @known = [contents]
}

// This is for when the player can't be asked what to do any more. If the file has been changed, it
// saves beside it, which still counts as a failure.
pub fn Slot.save_or_rescue(edit self, game: Campaign) {
  @save(game) catch e {
    cause: LogLine = match e {
      Problem(_) => "something else has changed the file"
      io.Error(error) if is_obstructed(error) => "{error}"
      io.Error(error) => fail Mishap.not_saved(error)
    }

    path = @rescue(game) catch error { fail Mishap.not_rescued(cause, error) }
    fail Mishap.rescued(cause, path)
  }
}

// Whether a save may have failed because the file's name now leads to something that can't be read.
fn is_obstructed(error: io.Error) -> Bool {
  error.reason is :denied | :is_folder | :not_file | :not_folder | :invalid | :changed
}

// Saves beside the file, under the first name that's free, and returns that name.
pub fn Slot.rescue(self, game: Campaign) -> Path {
  // It replaces nothing, and the name that it returns is one that it has saved the campaign under.
  claim never uses files except [io.save_new]
  claim if succeeds { io.save_new(result, encode(game)) returned _ }

  contents = encode(game)
  var number = 0
  loop {
    number += 1
    path: Path = if number == 1 { "{@path}.rescued" } else { "{@path}.rescued{number}" }
    io.save_new(path, contents) catch io.Error { reason: :exists, .. } { continue }
    return path
  }
}

fn encode(game: Campaign) -> List<u8> {
  body = bytes.encode(game)
  var contents = copy header.bytes
  contents.put_be32(crc.crc32(0, body))
  contents.extend(body)
  contents
}

fn decode(contents: [u8]) -> Campaign? {
  rest = try contents.strip_prefix(header)
  checksum = try rest.be32(0)
  if checksum != crc.crc32(0, rest[4..]) { return none }

  // This tests the claims on Tree and World, which cover every id.
  game = try bytes.try_decode<Campaign>(rest[4..])
  if has_room_to_go_on(game) and has_lawful_betrothals(game.world) { game } else { none }
}

// The claims that a save is tested against leave out close kinship.
fn has_lawful_betrothals(world: World) -> Bool {
  world.betrothals.all(
    each => world.tree.impediment(each.suitor, each.sought, each.year(world.tree)) is none
  )
}

fn has_room_to_go_on(game: Campaign) -> Bool {
  world = game.world
  world.year.abs() <= furthest_year
    and world.tree.people.all(person => person.born.abs() <= furthest_year)
    and max(game.gold, world.tree.now) <= largest_count
    and world.betrothals.all(
      each => each.price + each.dowry <= (largest_count - game.gold) / world.betrothals.size
    )
}
