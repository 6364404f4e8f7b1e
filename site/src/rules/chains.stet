// Which pictures a chain of linked figures passes through. The album's rules are stated in these
// terms, and promises.stet shows that they amount to what the brief asks.
import ./records { Chain, Figure, FigureId, PersonId, Photo, PhotoId }
import ./years { Lifetime }

type Figures = Map<FigureId, Figure>
type Photos = Map<PhotoId, Photo>

pub fn passes_through(figures: Figures, chain: Chain, photo: PhotoId) -> Bool {
  any _, figure in figures { figure.chain == chain and figure.photo == photo }
}

// Whether a lifetime covers every picture that a chain passes through.
pub fn fits(photos: Photos, figures: Figures, life: Lifetime, chain: Chain) -> Bool {
  every id, photo in photos {
    life.covers(photo.taken) or not passes_through(figures, chain, id)
  }
}

// One of a chain's pictures that may have been taken outside a lifetime.
pub fn picture_outside(photos: Photos, figures: Figures, life: Lifetime, chain: Chain) -> PhotoId? {
  claim (result is none) == fits(photos, figures, life, chain)

  for id, photo in photos {
    if not life.covers(photo.taken) and passes_through(figures, chain, id) { return id }
  }

  none
}

// Whether two people can each be the figures of their chain.
pub fn can_both_hold(figures: Figures, one: (PersonId, Chain), other: (PersonId, Chain)) -> Bool {
  if one.1 == other.1 { return one.0 == other.0 }
  one.0 != other.0 or never_meet(figures, one.1, other.1)
}

pub fn never_meet(figures: Figures, first: Chain, second: Chain) -> Bool {
  every _, one in figures {
    one.chain != first or not passes_through(figures, second, one.photo)
  }
}

// A picture that both chains pass through.
pub fn shared_photo(figures: Figures, first: Chain, second: Chain) -> PhotoId? {
  claim (result is none) == never_meet(figures, first, second)

  for _, one in figures {
    if one.chain == first and passes_through(figures, second, one.photo) { return one.photo }
  }

  none
}

// Removing figures can't take a chain through another picture, or bring two chains together.
pub proof fn fewer_pass_through_less(before: Figures, after: Figures) {
  require every id, figure in after { before.get(id) == figure }
  claim every chain: Chain {
    every photo: PhotoId {
      passes_through(before, chain, photo) or not passes_through(after, chain, photo)
    }
  }

  claim every first: Chain {
    every second: Chain {
      not never_meet(before, first, second) or never_meet(after, first, second)
    }
  }
}
