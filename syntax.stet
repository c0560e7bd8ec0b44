// Parses the text of a template. README.md describes the syntax.

import scan
import ./integers { ByteOrder, Encoding, encoding_named }

pub type Item = integer(Encoding) | padding

const word_bytes = ascii_set_where(c => c is 'a'..='z' | 'A'..='Z' | '0'..='9' | '_')

type Parser { input: scan.Scanner }

pub fn parse(text: Str) -> List<Item> fails scan.ParseError {
  var parser = Parser { input: scan.new(text) }
  parser.items(:big)
}

fn Parser.items(edit self, first_order: ByteOrder) -> List<Item> {
  var items = List<Item>(), order = first_order
  while @input.skip_to_token() is not none {
    if @input.eat(">") {
      order = :big
    } else if @input.eat("<") {
      order = :little
    } else {
      items.push(@item(order))
    }
  }

  items
}

fn Parser.item(edit self, order: ByteOrder) -> Item {
  (start, word) = @word()
  if encoding_named(word, order) is some(encoding) { return :integer(encoding) }

  match word {
    "pad" => :padding
    "" => fail @input.error_at(start, "expected a field")
    else => fail @input.error_at(start, "'{word}' isn't a type of field")
  }
}

// Returns the next word, which may be empty, and the offset at which it starts.
fn Parser.word(edit self) -> (Size, Str) {
  _ = @input.skip_to_token()
  (@input.offset(), @input.eat_while(word_bytes))
}
