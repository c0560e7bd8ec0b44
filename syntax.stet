// Parses the text of a template. README.md describes the syntax.

import scan
import ./counts { Count }
import ./integers { ByteOrder, Encoding, encoding_named }
import ./strings { Fill }

pub data Parsed { items: List<Item>, slots: Map<FieldId, Size> }

pub type Item =
  | integer(Encoding, FieldId)
  | padding
  | sized_string(Fill, Count)
  // A length, and then that many bytes.
  | counted_string(Encoding)
  // Any bytes but zero, and then a zero.
  | terminated_string
  // A group with no count, such as "(u8 u16)", has a count of 1.
  | repeat(List<Item>, Count)
  // A length, and then items that take that many bytes.
  | block(Encoding, List<Item>)

// A field is known by where it is in the text.
pub type FieldId = Size

// Packing and unpacking recurse once for each level, so this keeps them from running out of stack.
const max_nesting = 64

const word_bytes = ascii_set_where(c => c is 'a'..='z' | 'A'..='Z' | '0'..='9' | '_')

type Word { offset: Size, text: Str }

fn Word.is_number(self) -> Bool { @text.get(0) is some('0'..='9') }

type Parser {
  input: scan.Scanner,
  // The names that are in scope, oldest first, each with its field if that can be a count.
  names: Map<Text, FieldId?> = Map(),
  // The fields that have been used as counts.
  slots: Map<FieldId, Size> = Map(),
}

pub fn parse(text: Str) -> Parsed fails scan.ParseError {
  claim never panics except ["deep recursion"]
  claim terminates

  var parser = Parser { input: scan.new(text) }
  items = parser.items(:big, 0)
  if not parser.input.is_at_end() { fail parser.input.error("this `)` has no `(`") }
  Parsed { items, slots: parser.slots }
}

// Parses up to a ')' or the end of the text. A switch of byte order lasts until then, so that every
// repetition of a group is laid out alike.
fn Parser.items(edit self, first_order: ByteOrder, depth: Size) -> List<Item> {
  decreases (max(max_nesting - depth, 0), 3)
  claim if succeeds { @input.remaining() <= old @input.remaining() }

  var items = List<Item>(), order = first_order
  while @input.skip_to_token() is some(next) and next != ')' {
    if @input.eat(">") {
      order = :big
    } else if @input.eat("<") {
      order = :little
    } else {
      // allow(deep-input): `group` limits the depth.
      items.push(@named_item(order, depth))
    }
  }

  items
}

// Parses an item that may have a name, as in "length:u16".
fn Parser.named_item(edit self, order: ByteOrder, depth: Size) -> Item {
  decreases (max(max_nesting - depth, 0), 2)
  claim if succeeds { @input.remaining() < old @input.remaining() }

  first = @word()
  if first.text.is_empty() or not @input.eat_token(":") { return @item(first, order, depth) }
  if first.is_number() { fail @error(first, "a name can't start with a digit") }
  if @names.has(first.text) {
    fail @error(first, "the name `{first.text}` is already in use")
  }

  // The name is taken at once, but it's no count until its field has been read.
  @names[first.text] = none
  item = @item(@word(), order, depth)
  if item is :integer(encoding, id) and encoding.min == 0 { @names[first.text] = id }
  item
}

// Parses the rest of the item that starts with this word, which is empty for a group.
fn Parser.item(edit self, word: Word, order: ByteOrder, depth: Size) -> Item {
  decreases (max(max_nesting - depth, 0), 1)
  claim if succeeds {
    @input.remaining() < old @input.remaining() + min(word.text.size, 1)
  }

  if word.text.is_empty() {
    body = @group(order, depth)
    return :repeat(body, @count() else :fixed(1))
  }

  // After these two words, the brackets hold a size and not a number of repetitions.
  if fill_named(word.text) is some(fill) {
    size = @count() else fail @error(word, "`{word.text}` needs a size, as in `{word.text}[8]`")
    return :sized_string(fill, size)
  }

  item: Item = if length_named(word.text, "block", order) is some(length) {
    if @input.skip_to_token() != '(' {
      fail @error(word, "`{word.text}` needs its items in parentheses, as in `{word.text}(u8)`")
    }

    :block(length, @group(order, depth))
  } else {
    field_named(word, order) else fail @error(word, "`{word.text}` isn't a type of field")
  }

  if @count() is some(count) { :repeat([item], count) } else { item }
}

table fill_named(word: Str) -> Fill? {
  "bytes" => :exact
  "chars" => :zero_padded
  else    => none
}

fn field_named(word: Word, order: ByteOrder) -> Item? {
  if length_named(word.text, "str", order) is some(length) { return :counted_string(length) }

  match word.text {
    "pad" => :padding
    "cstr" => :terminated_string
    else => :integer(try encoding_named(word.text, order), word.offset)
  }
}

// Returns the length that a word such as "str16" or "block16" calls for.
fn length_named(word: Str, prefix: Str, order: ByteOrder) -> Encoding? {
  encoding_named("u{try word.strip_prefix(prefix)}", order)
}

fn Parser.group(edit self, order: ByteOrder, depth: Size) -> List<Item> {
  decreases (max(max_nesting - depth, 0), 0)
  claim if succeeds { @input.remaining() < old @input.remaining() }

  start = @input.offset()
  if not @input.eat("(") { fail @input.error("expected a field or a group") }
  if depth >= max_nesting {
    fail @input.error_at(start, "groups can only nest {max_nesting} deep")
  }

  outer_names = @names.size
  items = @items(order, depth + 1)
  if not @input.eat(")") { fail @input.error_at(start, "this `(` has no `)`") }

  // A group may repeat no times, so its fields can't be counts for what comes after it.
  for position in reverse outer_names..@names.size {
    @names.swap_remove(copy @names.key_at(position))
  }

  items
}

// Parses a count in square brackets, if one comes next.
fn Parser.count(edit self) -> Count? {
  if not @input.eat_token("[") { return none }
  word = @word()
  if word.text.is_empty() { fail @error(word, "expected a number or a name") }
  count: Count = if word.is_number() {
    :fixed(
      word.text.to_u64() else fail @error(word, "expected a decimal number that fits in a u64")
    )
  } else {
    :slot(@slot_of(word))
  }

  @input.expect_token("]")
  count
}

fn Parser.slot_of(edit self, name: Word) -> Size {
  field = @names.get(name.text) else fail @error(name, "no earlier field is named `{name.text}`")
  id = field else fail @error(name, "`{name.text}` isn't a single unsigned integer")
  @slots.get_or_insert(id, @slots.size)
}

// Returns the next word, which is empty if something else comes next.
fn Parser.word(edit self) -> Word {
  _ = @input.skip_to_token()
  Word { offset: @input.offset(), text: @input.eat_while(word_bytes) }
}

fn Parser.error(self, word: Word, message: Str) -> scan.ParseError {
  @input.error_at(word.offset, message)
}
