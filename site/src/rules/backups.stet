// An album as JSON: in the browser's storage, and in a backup's file. Both are checked alike.
import json { Json, RawJson }
import ./album { Album }

// These fields are always saved, but have defaults that would hide their loss. A field that's added
// later doesn't belong here, since older albums lack it.
data WholeAlbum is Json {
  people: List<(Int, WholePerson)>,
  photos: RawJson,
  figures: RawJson,
  suggestions: List<(Int, WholeSuggestion)>,
}

data WholePerson { life: RawJson }
data WholeSuggestion { testimony: WholeTestimony, verdict: RawJson }
data WholeTestimony { remark: RawJson }

// A field that's missing or misspelled would otherwise be skipped, and take its rejections with it.
pub fn read_album(text: Str) -> Album? {
  _ = try json.try_decode<WholeAlbum>(text)
  json.decode_strict<Album>(text) catch _ { none }
}

// The field is required, so that some other JSON file isn't taken for an empty album.
data Backup { album: Album }
Backup is Json { is_saved = true }

pub fn read_backup(text: Str) -> Album? {
  _ = json.decode_strict<Backup>(text) catch _ { return none }
  read_album(json.parse(text).at("album").json()) catch _ { none }
}

pub fn backup_text(album: Album) -> Text { json.encode(Backup { album }) }

// It's given just as it's saved, in the form of a backup, so it can be opened once it's mended.
pub fn damaged_backup_text(saved: Str) -> Text { "\{\"album\":{saved}}" }
