// The most stars that have been won in each place.
import json { Json }
import ./places { Place }
import ./score { Stars }

pub type Progress { best: Map<Place, Stars> = Map() }
  // Stars that have been won are never taken away, even by a method that's added later.
  claim every method {
    every place: Place { @best_stars(place) >= old @best_stars(place) }
  }

pub Progress is Json

pub fn Progress.new() -> Progress {
  claim every place: Place { result.best_stars(place) == 0 }

  Progress {}
}

pub fn Progress.best_stars(self, place: Place) -> Stars { @best.get(place) else 0 }

pub fn Progress.award(edit self, place: Place, stars: Stars) {
  claim @best_stars(place) == max(stars, old @best_stars(place))
  claim every other: Place {
    if other != place { @best_stars(other) == old @best_stars(other) }
  }

  @best[place] = max(stars, @best_stars(place))
}

// The stars that one day earned.
pub data Award { place: Place, stars: Stars }
pub Award is Json

pub fn Progress.after(self, awards: [Award]) -> Progress {
  // Nothing that's been won is left out, whatever order it comes in.
  claim every place: Place { result.best_stars(place) >= @best_stars(place) }
  claim every won in awards { result.best_stars(won.place) >= won.stars }

  // No place has stars that weren't won there.
  claim every place: Place {
    result.best_stars(place) == @best_stars(place)
      or any won in awards { won.place == place and won.stars == result.best_stars(place) }
  }

  var progress = self
  for won in awards { progress.award(won.place, won.stars) }
  progress
}
