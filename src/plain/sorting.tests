// Sorts a picture's tiles into flat, text, repeated and photographic ones.
import parallel
import ./examine { Look }
import ../layout { Choice, Layout }
import ../picture { Grid, Tile, tile_area, tile_side }
import ./picture as whole { Picture }
import ../regions { Rectangle, Rectangles }

// Tiles with the same fingerprint are very likely the same.
data Fingerprint { look: Look, hash: u64 }

// A --photo only changes tiles that would have been text, or copies of text.
pub fn sort_tiles(image: Picture, rectangles: Rectangles) -> Layout {
  usual = sort_without_photo(image, rectangles.keep)
  var layout = Layout.new(), stored_at = Map<Size, Size>()
  for index, choice in usual.choices {
    original = usual.original(index)
    may_lose = rectangles.photo.any(rectangle => is_inside(image.grid, index, rectangle))
      and not rectangles.keep.any(rectangle => has_pixel_in(image.grid, index, rectangle))
      and Set.of(image.tiles[index]).size > 16
    if not usual.shows_text(index) {
      layout.push(choice)
    } else if stored_at.get(original) is some(source) {
      layout.push(:repeated(source))
    } else if may_lose {
      layout.push(if choice is :text { :photo } else { choice })
    } else {
      stored_at[original] = index
      layout.push(:text)
    }
  }

  layout
}

fn sort_without_photo(image: Picture, keep: [Rectangle]) -> Layout {
  fingerprints = parallel.filled_by(image.tiles.size, index => {
    look = examine.look_of(image.tiles[index], image.grid.visible(index))
    Fingerprint { look, hash: if look is :flat { 0 } else { hash_of(image.tiles[index]) } }
  })

  var layout = Layout.new(), first_seen = Map<Fingerprint, Size>()
  var first_kept = Map<Fingerprint, Size>()
  for index, fingerprint in fingerprints {
    tile = image.tiles[index]
    if fingerprint.look is :flat {
      layout.push(:flat(tile[0]))
      continue
    }

    // A kept tile is never a photograph or a copy of one, and other tiles would rather copy it.
    is_kept = keep.any(rectangle => has_pixel_in(image.grid, index, rectangle))
    if is_kept and fingerprint.look is :photo { _ = first_kept.get_or_insert(fingerprint, index) }
    source = first_kept.get(fingerprint) else first_seen.get_or_insert(fingerprint, index)
    if layout.can_copy(source) and image.tiles[source] == tile {
      layout.push(:repeated(source))
    } else {
      layout.push(if fingerprint.look is :text or is_kept { :text } else { :photo })
    }
  }

  layout
}

fn has_pixel_in(grid: Grid, index: Size, rectangle: Rectangle) -> Bool {
  (left, top) = (index % grid.columns() * tile_side, index / grid.columns() * tile_side)
  visible = grid.visible(index)
  max(left, rectangle.x) < min(left + visible.width, rectangle.x + rectangle.width)
    and max(top, rectangle.y) < min(top + visible.height, rectangle.y + rectangle.height)
}

fn is_inside(grid: Grid, index: Size, rectangle: Rectangle) -> Bool {
  (left, top) = (index % grid.columns() * tile_side, index / grid.columns() * tile_side)
  visible = grid.visible(index)
  rectangle.x <= left <= rectangle.x + rectangle.width - visible.width
    and rectangle.y <= top <= rectangle.y + rectangle.height - visible.height
}

fn hash_of(tile: Tile) -> u64 {
  var lanes = [u32(1); 32]
  for start in 0..tile_area by 32 {
    for k in 0..32 {
      lanes[k] = ((lanes[k] ^ tile[start + k]) *% 0x9e37_79b1).rotate_left(15)
    }
  }

  var hash = u64(0)
  for lane in lanes {
    hash = ((hash ^ u64(lane)) *% 0x9e37_79b9_7f4a_7c15).rotate_left(29)
  }

  hash
}
