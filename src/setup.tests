// The one way in which tests set up a group's folder, which is always g.
import io
import json
import ./folder { Folder }

pub const header = "id,title,artists,length\n"
pub const header_with_categories = "id,title,artists,length,categories\n"

pub data Setup {
  stations: List<Text> = ["rock", "pop", "jazz"],
  song_gap_minutes: Int = 60,
  artist_gap_minutes: Int = 10,
  clocks: Text? = none,  // JSON objects with commas between them, which may have mistakes
  library: Text = header,
}

// A group with no clocks. `songs` are the library's rows, which have no categories.
pub fn Setup.new(songs: Str) -> Setup { Setup { library: header + songs } }

// A group whose rows end with their categories, and whose artist gap is 15 minutes.
pub fn Setup.clocked(clocks: Str, songs: Str = "") -> Setup {
  Setup { artist_gap_minutes: 15, clocks, library: header_with_categories + songs }
}

pub fn Setup.group_json(self) -> Text {
  var fields: List<Text> = [
    "\"stations\":{json.encode(@stations)}",
    "\"song_gap_minutes\":{@song_gap_minutes}",
    "\"artist_gap_minutes\":{@artist_gap_minutes}",
  ]
  if @clocks is some(clocks) { fields.push("\"clocks\":[{clocks}]") }
  "\{{fields.join(",")}}"
}

// Writes both files, in place of any that are there.
pub fn Setup.save(self) -> Folder {
  io.make_folders("g")
  io.save("g/group.json", @group_json())
  io.save("g/library.csv", @library)
  Folder("g")
}
