// Who the suggestions came from. A source is only a name on them, and has no record of its own.
import text_search
import ./album { Album }
import ./records { FigureId, Words }
import ./warnings { lost_names }

// `id` is its suggestions' `source_key`, and `name` is the first spelling that was recorded.
// `count` includes those that are rejected.
pub data Source { key id: Text, name: Words, count: Int = 0, rejected: Int = 0 }

// Each source that has a suggestion, in alphabetical order.
pub fn sources(album: Album) -> List<Source> {
  var found = Map<Text, Source>()
  for _, said in album.suggestions {
    id = said.source_key()
    edit source = found.get_or_insert(id, Source { id, name: said.testimony.source })
    source.count += 1
    if said.is_rejected() { source.rejected += 1 }
  }

  found.values().sorted_by(source => text_search.fold(source.id))
}

// Such as "5 suggestions, 1 rejected".
pub fn Source.tally(self) -> Text {
  all = @count.with_noun("suggestion", "suggestions")
  if @rejected == 0 { all } else { "{all}, {@rejected} rejected" }
}

// What erasing a source's suggestions would come to. `kept` is how many stay, being rejected.
pub data Erasure { erased: Int, kept: Int, unnamed: List<FigureId> }

// It fails with the reason if the erasing would be refused.
pub fn Erasure.of(album: Album, source: Source) -> Erasure {
  var after = copy album
  after.erase_source(source.id)
  Erasure {
    erased: album.suggestions.size - after.suggestions.size,
    kept: after.suggestions.count((_, said) => said.source_key() == source.id),
    unnamed: album.figures.keys().filter(id => {
      chain = album.figures[id].chain
      after.confirmed_for(chain) != album.confirmed_for(chain)
    }),
  }
}

pub fn Erasure.in_words(self, album: Album) -> Text {
  var words = "{@erased.with_noun("suggestion", "suggestions")} would be erased."
  if @kept > 0 {
    words.add(
      " {@kept.with_noun("rejected suggestion", "rejected suggestions")} would stay on record."
    )
  }

  if @unnamed.is_empty() { words } else { "{words}\n\n{lost_names(album, @unnamed)}" }
}
