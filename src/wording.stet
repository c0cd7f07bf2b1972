// The words that the printed puzzle and the pictures share.
import ./hotel { Picture, lobby }
import ./puzzle { Recipe }

pub const title = "Map the Endless Hotel"

const guest_names: List<Text> = [
  "Ada", "Basil", "Cleo", "Dev", "Edith", "Femi", "Greta", "Hugo", "Ines", "Jun", "Kofi", "Lena",
  "Milo", "Nadia", "Otto", "Priya",
]

pub fn guest_name(diary: Size) -> Text { guest_names.get(diary) else "Guest {diary + 1}" }

pub fn room_name(room: Size) -> Text {
  if room == lobby { "Lobby" } else { "{100 + room}" }
}

pub fn instructions(room_count: Size) -> Text {
  "The hotel seems to go on forever, but it has just {room_count} rooms, counting the lobby. "
    + "Every room has one picture, a red door and a blue door. Rooms can have the same picture. "
    + "Doors are one-way, and may lead to any room, even back into the same one. Each guest set out "
    + "from the lobby, and noted every door and picture. Only one map fits their diaries. Draw it!"
}

pub const numbering_tip = "To match the key, call the first new room in the diaries 101, and so on."

// Printed on every page, so that a sheet and its key can be matched, or made again.
pub fn imprint(recipe: Recipe) -> Text {
  size = recipe.size
  var command = "hotel --rooms {size.rooms} --pictures {size.pictures} --seed {recipe.seed}"
  if recipe.lobby_picture is some(picture) { command += lobby_option(picture) }
  if recipe.level is some(level) { command += " --level {level}" }
  command
}

// Reads the picture that was chosen with --lobby, if any, back from a saved page's imprint.
pub fn lobby_picture_in_imprint(page: [u8]) -> Picture? {
  Picture.all.first_where(picture => page.contains(lobby_option(picture)))
}

// Pages that clubs have already saved are read by these words, so they can't change.
fn lobby_option(picture: Picture) -> Text { " --lobby {picture}" }

// Joins names as in "a, b and c".
pub fn listed(names: [Text]) -> Text {
  if names.size <= 2 { return names.join(" and ") }
  "{names[..names.size - 1].join(", ")} and {names[names.size - 1]}"
}
