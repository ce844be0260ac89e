// One airport's departures, ranked by their odds.
import big { power }
import ./chance { certain }
import ./odds { Odds, can_arrive, is_no_worse }
import ./timetable { Flight, Walks, Whereabouts, has_time }

part proofs/board

// A flight, and the odds for a passenger who's at its gate and chooses well from then on.
pub data Offer { flight: Flight, odds: Odds }

pub type Board { pub readonly offers: List<Frozen<Offer>> }
  // The best come first.
  claim every i in 0..@offers.size {
    every j in i..@offers.size { is_no_worse(@offers[i].odds, @offers[j].odds) }
  }

pub fn Board.new() -> Board {
  claim result.offers.is_empty()

  Board { offers: [] }
}

// The highest ranked flight that can be caught from here, and has a chance of arriving.
pub spec fn first_usable(
  offers: [Frozen<Offer>],
  walks: Walks,
  here: Whereabouts,
) -> Frozen<Offer>? {
  offers.first_where(offer => has_time(walks, here, offer.flight) and can_arrive(offer.odds))
}

// Whether each flight that ranks above this position is either out of reach or hopeless.
pub spec fn none_usable_before(
  offers: [Frozen<Offer>],
  walks: Walks,
  here: Whereabouts,
  rank: Int,
) -> Bool {
  every at, offer in offers {
    at >= rank or not (has_time(walks, here, offer.flight) and can_arrive(offer.odds))
  }
}

pub spec fn is_best_rank(
  offers: [Frozen<Offer>],
  walks: Walks,
  here: Whereabouts,
  rank: Size,
) -> Bool {
  none_usable_before(offers, walks, here, rank)
    and (offers.get(rank) is not some(offer)
      or (has_time(walks, here, offer.flight) and can_arrive(offer.odds)))
}

// The new offer goes ahead of any that it ties with.
pub fn Board.add(edit self, take offer: Frozen<Offer>) {
  claim @offers.has(old offer)
  claim every kept in old @offers { @offers.has(kept) }
  claim every listed in @offers { listed == old offer or (old @offers).has(listed) }

  // It makes no difference to a passenger who can't catch it.
  claim every walks: Walks {
    every here: Whereabouts {
      if not has_time(walks, here, (old offer).flight) {
        first_usable(@offers, walks, here) == first_usable(old @offers, walks, here)
      }
    }
  }

  var low = 0, high = @offers.size
  while low < high {
    invariant low == 0 or is_no_worse(@offers[low - 1].odds, offer.odds)
    invariant high == @offers.size or is_no_worse(offer.odds, @offers[high].odds)

    middle = low + (high - low) / 2
    if @offers[middle].odds.beats(offer.odds) { low = middle + 1 } else { high = middle }
  }

  // The search compared only the neighbors, and the rest follow from the board's order.
  prove every i in 0..low { is_no_worse(@offers[i].odds, offer.odds) } by {
    ranking_is_transitive(@offers[i].odds, @offers[low - 1].odds, offer.odds)
  }

  prove every i in low..@offers.size { is_no_worse(offer.odds, @offers[i].odds) }

  @offers.insert(low, offer)
}

// Returns the best flight that can be caught from here, or none if none of them could get the
// passenger there.
pub fn Board.best(self, walks: Walks, here: Whereabouts) -> Frozen<Offer>? {
  claim if succeeds { result == first_usable(@offers, walks, here) }
  claim if succeeds and result is some(chosen) {
    @offers.has(chosen) and has_time(walks, here, chosen.flight) and can_arrive(chosen.odds)
  }

  claim if succeeds {
    every offer in @offers {
      if has_time(walks, here, offer.flight) {
        if result is some(chosen) {
          is_no_worse(chosen.odds, offer.odds)
        } else {
          not can_arrive(offer.odds)
        }
      }
    }
  }

  @offers.get(@best_rank(walks, here, 0))
}

// Returns the position of that flight, or the board's size if there's none.
pub fn Board.best_rank(self, walks: Walks, here: Whereabouts, start: Size) -> Size {
  proved require none_usable_before(@offers, walks, here, start)
  claim if succeeds { is_best_rank(@offers, walks, here, result) }

  for rank in start..@offers.size {
    invariant none_usable_before(@offers, walks, here, rank)

    offer = @offers[rank]
    if offer.odds.is_hopeless() { break }  // So are all that rank below it.
    if walks.can_catch(here, offer.flight) { return rank }
  }

  @offers.size
}
