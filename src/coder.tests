type Item = bit(Bool) | byte(u8) | number(Size)

// Codes the items in order, and returns what the coder gave back.
fn code_items(edit coder: any Coder, items: [Item], first_odds: Odds) -> List<Item> {
  var odds = first_odds, bytes = ByteModel.new(), numbers = NumberModel.new(), coded = List<Item>()
  for item in items {
    coded.push(match item {
      :bit(bit) => :bit(coder.code_bit(edit odds, bit))
      :byte(byte) => :byte(bytes.code(edit coder, byte))
      :number(number) => :number(numbers.code(edit coder, number))
    })
  }

  coded
}

fn blank(item: Item) -> Item {
  match item {
    :bit(_) => :bit(false)
    :byte(_) => :byte(0)
    :number(_) => :number(0)
  }
}

fn encoded(items: [Item], first_odds: Odds = even_odds) -> List<u8> {
  var encoder = Encoder.new()
  expect code_items(edit encoder, items, first_odds) == items
  encoder.finish()
}

test "what's encoded is decoded, from exactly those bytes" (items: List<Item>, first_odds: Odds) {
  stream = encoded(items, first_odds)
  var decoder = Decoder.new(stream)
  expect code_items(edit decoder, items.map(blank), first_odds) == items
  expect decoder.check_at_end() succeeds
}

test "a long run takes almost no room, and a surprise after it is kept" {
  usual = each(false, true)
  items = List.filled(20_000, Item.bit(usual)) + [:bit(not usual), :number(1 << 56)]
  stream = encoded(items)
  expect stream.size < 32
  var decoder = Decoder.new(stream)
  expect code_items(edit decoder, items.map(blank), even_odds) == items
}

test "reading past the end is noticed" {
  var decoder = Decoder.new([1, 2, 3, 4])
  expect decoder.check_not_past_end() succeeds
  _ = code_items(edit decoder, [:byte(0), :byte(0)], even_odds)
  expect decoder.check_not_past_end() fails Damaged {}
}

// `quickly` takes the shortcuts for runs of set bits and for zeros.
fn code_pairs(edit coder: any Coder, pairs: [(Bool, u8)], quickly: Bool) -> List<(Bool, u8)> {
  var odds = even_odds, bytes = ByteModel.new(), coded = List<(Bool, u8)>()
  for (bit, byte) in pairs {
    if quickly {
      var run = coder.start_run()
      is_taken = (bit or not coder.is_writing()) and run.take_set_bit(edit odds)
      coder.end_run(run)
      first = is_taken or coder.code_bit(edit odds, bit)
      coded.push((first, bytes.code_often_zero(edit coder, byte)))
    } else {
      first = coder.code_bit(edit odds, bit)
      coded.push((first, bytes.code(edit coder, byte)))
    }
  }

  coded
}

test "the shortcuts write the same bytes" (rare: List<(Bool, u8)>) {
  pairs = rare.first_items(8).flat_map(pair => List.filled(70, (true, u8(0))) + [pair])
  var quick = Encoder.new(), slow = Encoder.new()
  expect code_pairs(edit quick, pairs, true) == code_pairs(edit slow, pairs, false)
  expect quick.finish() == slow.finish()
}

test "the shortcuts read the same values from any bytes" (stream: List<u8>, run: u8) {
  bytes = List.filled(run % 64, u8(0xff)) + stream
  blanks = List.filled(300, (false, u8(0)))
  var quick = Decoder.new(bytes), slow = Decoder.new(bytes)
  expect code_pairs(edit quick, blanks, true) == code_pairs(edit slow, blanks, false)
  expect quick.position == slow.position
}
