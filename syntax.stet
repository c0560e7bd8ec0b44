// Parses the text of a template. README.md describes the syntax.

import scan
import ./integers { ByteOrder, Encoding, encoding_named }

// A group with no count, such as "(u8 u16)", is a repeat with a count of 1.
pub type Item = integer(Encoding) | padding | repeat(List<Item>, u64)

// Packing and unpacking recurse once for each level, so this keeps them from running out of stack.
const max_nesting = 64

const word_bytes = ascii_set_where(c => c is 'a'..='z' | 'A'..='Z' | '0'..='9' | '_')

type Parser { input: scan.Scanner }

pub fn parse(text: Str) -> List<Item> fails scan.ParseError {
  var parser = Parser { input: scan.new(text) }
  items = parser.items(:big, 0)
  if not parser.input.is_at_end() { fail parser.input.error("this `)` has no `(`") }
  items
}

// Parses up to a ')' or the end of the text. A switch of byte order lasts until then, so that every
// repetition of a group is laid out alike.
fn Parser.items(edit self, first_order: ByteOrder, depth: Size) -> List<Item> {
  var items = List<Item>(), order = first_order
  while @input.skip_to_token() is some(next) and next != ')' {
    if @input.eat(">") {
      order = :big
    } else if @input.eat("<") {
      order = :little
    } else {
      items.push(@item(order, depth))
    }
  }

  items
}

fn Parser.item(edit self, order: ByteOrder, depth: Size) -> Item {
  (start, word) = @word()
  if word.is_empty() {
    body = @group(order, depth)
    return :repeat(body, @count() else 1)
  }

  item: Item = match word {
    "pad" => :padding
    else => :integer(
      encoding_named(word, order) else fail @input.error_at(start, "`{word}` isn't a type of field")
    )
  }

  if @count() is some(count) { :repeat([item], count) } else { item }
}

fn Parser.group(edit self, order: ByteOrder, depth: Size) -> List<Item> {
  start = @input.offset()
  if not @input.eat("(") { fail @input.error("expected a field or a group") }
  if depth >= max_nesting {
    fail @input.error_at(start, "groups can only nest {max_nesting} deep")
  }

  items = @items(order, depth + 1)
  if not @input.eat(")") { fail @input.error_at(start, "this `(` has no `)`") }
  items
}

// Parses a count in square brackets, if one comes next.
fn Parser.count(edit self) -> u64? {
  if not @input.eat_token("[") { return none }
  (start, word) = @word()
  count = word.to_u64() else fail @input.error_at(start, "expected a count that fits in a u64")
  @input.expect_token("]")
  count
}

// Returns the next word, which may be empty, and the offset at which it starts.
fn Parser.word(edit self) -> (Size, Str) {
  _ = @input.skip_to_token()
  (@input.offset(), @input.eat_while(word_bytes))
}
