// Who the suggestions came from. A source is only a name on them, and has no record of its own.
import text_search
import ./album { Album }
import ./names { is_same_name }
import ./records { FigureId, Suggestion, SuggestionId, Words }

// `id` is its suggestions' `source_key`, and `name` is its `listed_spelling`. `count` includes
// those that are rejected.
pub data Source { key id: Text, name: Words, count: Int = 0, rejected: Int = 0 }

spec fn count_from(album: Album, source_key: Str) -> Int {
  album.suggestions.values().count(said => said.source_key() == source_key)
}

// Each source that has a suggestion, in alphabetical order.
pub fn sources(album: Album) -> List<Source> {
  claim every source in result {
    source.count > 0 and source.count == count_from(album, source.id)
  }

  claim every _, said in album.suggestions { result.any(it => it.id == said.source_key()) }
  claim every source_key: Text { result.count(it => it.id == source_key) <= 1 }

  var found = Map<Text, Source>()
  all = album.suggestions.values()
  for at, said in all {
    invariant every key, source in found { source.id == key and source.count > 0 }
    invariant every key: Text {
      (found.get(key)?.count else 0) == all[..at].count(seen => seen.source_key() == key)
    }

    invariant every seen in all[..at] { found.has(seen.source_key()) }
    invariant every key: Text {
      found.values().count(it => it.id == key) == if found.has(key) { 1 } else { 0 }
    }

    id = said.source_key()
    edit source = found.get_or_insert_by(id, () => {
      Source { id, name: listed_spelling(album, said.testimony.source, from: at) }
    })

    source.count += 1
    if said.is_rejected() { source.rejected += 1 }
  }

  found.values().sorted_by(source => text_search.fold(source.id))
}

// How a source is shown, in People and in the questions: by the first of its spellings that was
// recorded. One that has no suggestion stays as it is. A caller who knows the position of its first
// suggestion passes that as `from`, which saves a search.
pub fn listed_spelling(album: Album, source: Words, from: Int = 0) -> Words {
  // Thousands of suggestions share a few spellings, and comparing names is slow.
  var tried = Set<Str>()
  for at in from..album.suggestions.size {
    recorded = album.suggestions.value_at(at).testimony.source
    if tried.has(recorded) { continue }
    if recorded == source or is_same_name(recorded, source) { return recorded }
    tried.add(recorded)
  }

  source
}

pub spec fn is_erasable(said: Suggestion, source_key: Str) -> Bool {
  said.source_key() == source_key and not said.is_rejected()
}

// Whether all of one source's unrejected suggestions have gone, and nothing else has changed.
pub spec fn is_erasure(before: Album, after: Album, source_key: Str) -> Bool {
  identical(after.people, before.people)
    and identical(after.photos, before.photos)
    and identical(after.figures, before.figures)
    and every id: SuggestionId {
      after.suggestions.get(id)
        == if before.suggestions.get(id) is some(said) and is_erasable(said, source_key) {
          none
        } else {
          before.suggestions.get(id)
        }
    }
}

// Whether a figure is confirmed on this source's word, through links or not, and on no other's.
pub spec fn rests_only_on(album: Album, id: FigureId, source_key: Str) -> Bool {
  opaque

  claim not result
    or (album.figures.get(id)?.chain is some(chain) and album.confirmed_for(chain) is not none)

  album.figures.get(id)?.chain is some(chain)
    and album.confirmed_for(chain) is not none
    and every _, said in album.suggestions {
      not said.is_confirmed() or album.chain_of(said) != chain or said.source_key() == source_key
    }
}

// What erasing a source's suggestions would come to. `kept` is how many stay, being rejected.
pub data Erasure { erased: Int, kept: Int, unnamed: List<FigureId> }

// It fails with the reason if the erasing would be refused.
pub fn Erasure.of(album: Album, source: Source) -> Erasure {
  claim if succeeds {
    result.erased == album.suggestions.values().count(said => is_erasable(said, source.id))
      and every id: FigureId {
        result.unnamed.has(id) == rests_only_on(album, id, source.id)
      }
  }

  var after = copy album
  after.erase_source(source.id)
  proof only_its_own_names_go(album, after, source.id)
  unnamed = losing_names(album, after)
  Erasure {
    erased: album.suggestions.size - after.suggestions.size,
    kept: after.suggestions.count((_, said) => said.source_key() == source.id),
    unnamed,
  }
}

// The figures that have a confirmed name in one album and none in the next, which has the same
// links.
fn losing_names(before: Album, after: Album) -> List<FigureId> {
  claim every id: FigureId {
    result.has(id)
      == (before.figures.get(id)?.chain is some(chain)
        and before.confirmed_for(chain) is not none
        and after.confirmed_for(chain) is none)
  }

  before.figures.keys().filter(id => {
    chain = before.figures[id].chain
    before.confirmed_for(chain) is not none and after.confirmed_for(chain) is none
  })
}

pub proof fn only_its_own_names_go(before: Album, after: Album, source_key: Str) {
  require is_erasure(before, after, source_key)
  claim every id, figure in before.figures {
    after.confirmed_for(figure.chain)
      == if rests_only_on(before, id, source_key) {
        none
      } else {
        before.confirmed_for(figure.chain)
      }
  }

  prove every key, said in after.suggestions { before.suggestions.get(key) == said }
  prove every key, said in before.suggestions {
    said.source_key() == source_key or after.suggestions.get(key) == said
  }

  prove every _, said in after.suggestions {
    not said.is_confirmed() or said.source_key() != source_key
  }
}
