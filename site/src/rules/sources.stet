// Who the suggestions came from. A source is only a name on them, and has no record of its own.
import text_search
import ./album { Album }
import ./names { name_key }
import ./records { Words }

// `name` is the first spelling that was recorded, and `count` includes those that are rejected.
pub data Source { key id: Text, name: Words, count: Int = 0, rejected: Int = 0 }

// Each source that has a suggestion, in alphabetical order.
pub fn sources(album: Album) -> List<Source> {
  var found = Map<Text, Source>()
  for _, said in album.suggestions {
    id = name_key(said.testimony.source)
    edit source = found.get_or_insert(id, Source { id, name: said.testimony.source })
    source.count += 1
    if said.is_rejected() { source.rejected += 1 }
  }

  found.values().sorted_by(source => text_search.fold(source.id))
}

// Such as "5 suggestions, 1 rejected".
pub fn Source.tally(self) -> Text {
  all = @count.with_noun("suggestion", "suggestions")
  if @rejected == 0 { all } else { "{all}, {@rejected} rejected" }
}
