// The best result on each level, which the browser keeps.
import json { Json }
import ./level { Level }
import ./round { Stars }

// The levels are known by their titles, so that they can be put in another order.
pub data Progress { best: Map<Text, Stars> = Map() }
pub Progress is Json

pub fn Progress.stars_for(self, title: Str) -> Stars {
  claim @best.get(title) == result or (result == 0 and not @best.has(title))

  @best.get(title) else 0
}

pub fn Progress.record(edit self, title: Str, stars: Stars) {
  claim @stars_for(title) == max((old self).stars_for(title), stars)
  claim every other, earned in old @best { @stars_for(other) >= earned }
  claim every other: Text { other == title or @best.get(other) == (old @best).get(other) }

  @best[title] = max(@stars_for(title), stars)
}

// The first level that hasn't been mended yet, or the very first if they all have.
pub fn Progress.place_to_resume(self, levels: [Level]) -> Int {
  claim if levels.all(level => @stars_for(level.title) >= 2) {
    result == 0
  } else {
    @stars_for(levels[result].title) < 2
      and levels[..result].all(level => @stars_for(level.title) >= 2)
  }

  levels.find_where(level => @stars_for(level.title) < 2) else 0
}
