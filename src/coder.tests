type Item = bit(Bool) | byte(u8) | number(Size)

// Codes the items in order, and returns what the coder gave back.
fn code_items(edit coder: any Coder, items: [Item], first_odds: Odds) -> List<Item> {
  var odds = first_odds, bytes = ByteModel.new(), numbers = NumberModel.new(), coded = List<Item>()
  for item in items {
    coded.push(match item {
      :bit(bit) => :bit(coder.code_bit(edit odds, bit))
      :byte(byte) => :byte(bytes.code(edit coder, byte))
      :number(number) => :number(numbers.code(edit coder, number))
    })
  }

  coded
}

fn blank(item: Item) -> Item {
  match item {
    :bit(_) => :bit(false)
    :byte(_) => :byte(0)
    :number(_) => :number(0)
  }
}

fn encoded(items: [Item], first_odds: Odds = even_odds) -> List<u8> {
  var encoder = Encoder.new()
  expect code_items(edit encoder, items, first_odds) == items
  encoder.finish()
}

test "what's encoded is decoded, from exactly those bytes" (items: List<Item>, first_odds: Odds) {
  stream = encoded(items, first_odds)
  var decoder = Decoder.new(stream)
  expect code_items(edit decoder, items.map(blank), first_odds) == items
  expect decoder.check_at_end() succeeds
}

test "a long run takes almost no room, and a surprise after it is kept" {
  usual = each(false, true)
  items = List.filled(20_000, Item.bit(usual)) + [:bit(not usual), :number(1 << 56)]
  stream = encoded(items)
  expect stream.size < 32
  var decoder = Decoder.new(stream)
  expect code_items(edit decoder, items.map(blank), even_odds) == items
}

test "reading past the end is noticed" {
  var decoder = Decoder.new([1, 2, 3, 4])
  expect decoder.check_not_past_end() succeeds
  _ = code_items(edit decoder, [:byte(0), :byte(0)], even_odds)
  expect decoder.check_not_past_end() fails Damaged {}
}
