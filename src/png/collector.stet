// What a PNG's tiles are read into.
import ../picture { Grid, Tile }

// Tiles that have been prepared for a Collector. They're numbered from `first`, in reading order.
pub trait Part: Owned {
  first(self) -> Size uses nothing
  count(self) -> Size uses nothing
}

pub trait Collector: Owned {
  type Prepared: Part

  // Any core may call this, in any order, with some whole bands.
  pure prepare(grid: Grid, first: Size, take tiles: List<Tile>) -> Self.Prepared
    claim result.first() == first and result.count() == old tiles.size

  // How many tiles the picture has, and how many have been added.
  wanted(self) -> Size uses nothing
  count(self) -> Size uses nothing

  // No tile is added twice, left out or put in another's place.
  pure add(edit self, take part: Self.Prepared)
    proved require part.first() == @count()
    claim @count() == (old self).count() + part.count() and @wanted() == (old self).wanted()
}
