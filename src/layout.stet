// The choice that was made for each tile. Both packing and unpacking build it through `push`.
import ./picture { Color }

pub type Choice = flat(Color) | text | repeated(source: Size) | photo

pub type Layout { pub readonly choices: List<Choice> = [] }
  // A copy refers only to an earlier tile, whose own pixels are in the file.
  claim every index, choice in @choices {
    if choice is :repeated(source) { source < index and @choices[source] is :text | :photo }
  }

pub fn Layout.new() -> Layout { Layout {} }

// Whether the next tile may be a copy of this one.
pub fn Layout.can_copy(self, source: Int) -> Bool {
  0 <= source < @choices.size and @choices[source] is :text | :photo
}

pub fn Layout.push(edit self, choice: Choice) {
  proved require if choice is :repeated(source) { @can_copy(source) }
  claim @choices == old @choices + [choice]

  @choices.push(choice)
}

// The tile whose pixels this one shows: its source if it's a copy, or else itself.
pub fn Layout.original(self, index: Size) -> Size {
  require index < @choices.size

  if @choices[index] is :repeated(source) { source } else { index }
}

// Whether a tile comes back pixel for pixel.
pub fn Layout.is_exact(self, index: Size) -> Bool { @choices[@original(index)] is not :photo }

// Whether a tile is text, or a copy of text.
pub fn Layout.shows_text(self, index: Size) -> Bool {
  require index < @choices.size

  @choices[@original(index)] is :text
}

pub fn Layout.indexes_of(self, wanted: Choice) -> List<Size> {
  claim result == @indexes_from(0, wanted)

  var indexes = List<Size>()
  for index, choice in @choices {
    invariant indexes + @indexes_from(index, wanted) == @indexes_from(0, wanted)

    if choice == wanted { indexes.push(index) }
  }

  indexes
}

pub spec fn Layout.indexes_from(self, first: Size, wanted: Choice) -> [Size] {
  require first <= @choices.size
  claim result.size == @choices[first..].count_of(wanted)
  claim every index in result { index < @choices.size and @choices[index] == wanted }
  decreases @choices.size - first

  if first == @choices.size { return [] }
  later = @indexes_from(first + 1, wanted)
  if @choices[first] == wanted { [first] + later } else { later }
}
