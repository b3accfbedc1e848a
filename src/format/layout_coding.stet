// What a layout's stream means. None of this runs. Each function returns none if it's damaged.
part of layout_coding

pub spec fn choices_in(stream: [u8], grid: Grid) -> [Choice]? {
  opaque

  Model {}.read_rest(grid, [], Reading.start(stream))
}

spec fn Model.read_rest(self, grid: Grid, done: [Choice], at: Reading) -> [Choice]? {
  decreases max(grid.tile_count() - done.size, 0)

  if done.size >= grid.tile_count() {
    return if at.is_at_end() { done } else { none }
  }

  (choice, model, after) = try @read_choice(neighbors_after(grid, done), at)
  if after.position > after.stream.size { return none }
  if choice is :repeated(source) and not (done.get(source) is some(:text | :photo)) { return none }
  model.read_rest(grid, done + [choice], after)
}

spec fn neighbors_after(grid: Grid, done: [Choice]) -> Neighbors {
  require done.size < grid.tile_count()

  if done.is_empty() {
    return Neighbors { index: 0, left: :text, above: :text, likely_sources: [0; 3] }
  }

  left = done.size - 1
  above = if done.size >= grid.columns() { done.size - grid.columns() } else { left }
  Neighbors {
    index: done.size,
    left: done[left],
    above: done[above],
    likely_sources: [
      original(done, min(original(done, left) + 1, left)),
      original(done, left),
      original(done, above),
    ],
  }
}

spec fn original(choices: [Choice], index: Int) -> Int {
  if choices.get(index) is some(:repeated(source)) { source } else { index }
}

spec fn Model.read_choice(self, near: Neighbors, start: Reading) -> (Choice, Model, Reading)? {
  opaque

  context = 4 * kind_number(near.left) + kind_number(near.above)
  var model = self, at = start
  (is_flat, flat_odds, after_flat) = read_bit(model.kinds[context][0], at)
  (model.kinds[context][0], at) = (flat_odds, after_flat)
  if is_flat {
    (color, taught, after) = model.read_color(near, at)
    return (:flat(color), Model { ..taught, last_color: color }, after)
  }

  (is_text, text_odds, after_text) = read_bit(model.kinds[context][1], at)
  (model.kinds[context][1], at) = (text_odds, after_text)
  if is_text { return (:text, model, at) }

  (is_photo, photo_odds, after_photo) = read_bit(model.kinds[context][2], at)
  (model.kinds[context][2], at) = (photo_odds, after_photo)
  if is_photo { return (:photo, model, at) }
  model.read_source(near, context, 0, at)
}

// The first `tried` of the likely sources have been ruled out.
spec fn Model.read_source(
  self,
  near: Neighbors,
  context: Int,
  tried: Int,
  at: Reading,
) -> (Choice, Model, Reading)? {
  require 0 <= context < 16, 0 <= tried <= 3
  decreases 3 - tried

  if tried == 3 {
    (distance, taught, after) = @distance.read(at)
    if not 0 <= distance <= near.index { return none }
    return (:repeated(near.index - distance), Model { ..self, distance: taught }, after)
  }

  (is_likely, odds, after) = read_bit(@is_likely_source[context][tried], at)
  var model = self
  model.is_likely_source[context][tried] = odds
  if is_likely { return (:repeated(near.likely_sources[tried]), model, after) }
  model.read_source(near, context, tried + 1, after)
}

spec fn Model.read_color(self, near: Neighbors, start: Reading) -> (Color, Model, Reading) {
  opaque

  var model = self, at = start
  if near.above is :flat(above) and above != @last_color {
    (is_above, odds, after) = read_bit(model.is_likely_color[0], at)
    (model.is_likely_color[0], at) = (odds, after)
    if is_above { return (above, model, at) }
  }

  (is_last, odds, after) = read_bit(model.is_likely_color[1], at)
  model.is_likely_color[1] = odds
  if is_last { (@last_color, model, after) } else { model.read_channels([], after) }
}

spec fn Model.read_channels(self, done: [u8], at: Reading) -> (Color, Model, Reading) {
  require done.size <= 4
  decreases 4 - done.size

  if done.size == 4 {
    return (picture.rgba(done[0], done[1], done[2], done[3]), self, at)
  }

  (byte, taught, after) = @channels[done.size].read(at)
  var model = self
  model.channels[done.size] = taught
  model.read_channels(done + [byte], after)
}
