// Parses the text of a template. README.md describes the syntax.
//
// It reads from left to right, and reports the first mistake that it meets. If that's something
// missing, and a `+` or a `-` is in its place, `sign_mistake` says which of the two is reported.

import scan
import ../common/counts { Count }
import ../common/integers { ByteOrder, Encoding, encoding_named }
import ../common/lengths { BlockLength }
import ../common/strings { Fill }

pub data Parsed { items: List<Item>, slots: Map<FieldId, Size> }

pub type Item =
  | integer(Encoding, FieldId)
  | padding
  | sized_string(Fill, Count)
  // A length, and then that many bytes.
  | counted_string(Encoding)
  // Any bytes but zero, and then a zero.
  | terminated_string
  // A group with no count, such as "(u8 u16)", has a count of 1.
  | repeat(List<Item>, Count)
  // A length, and then items that take that many bytes, less its extra.
  | block(BlockLength, ParsedContents)

pub data ParsedContents { items: List<Item> = [], rest: ParsedRest = :nothing }

// A block's last item, if its count is `*`.
pub type ParsedRest = nothing | string | repeat(List<Item>)

// An item as it's parsed, before it's known to be in a block. A `*` comes with its offset.
type Entry = item(Item) | rest(ParsedRest, Size)

// What a list of items is directly inside.
type Container = template | group | block

type Brackets = absent | count(Count) | star(Size)

// A field is known by where it is in the text.
pub type FieldId = Size

// Packing and unpacking recurse once for each level, so this keeps them from running out of stack.
const max_nesting = 64

const word_bytes = ascii_set_where(c => c is 'a'..='z' | 'A'..='Z' | '0'..='9' | '_')

type Word { offset: Size, text: Str }

fn Word.is_number(self) -> Bool { @text.get(0) is some('0'..='9') }

type Parser {
  input: scan.Scanner,
  // The names that are in scope, oldest first, each with its field if that can be a count.
  names: Map<Text, FieldId?> = Map(),
  // The fields that have been used as counts.
  slots: Map<FieldId, Size> = Map(),
}

pub fn parse(text: Str) -> Parsed fails scan.ParseError {
  claim never panics except ["deep recursion"]
  claim terminates

  var parser = Parser { input: scan.new(text) }
  items = parser.items(:template, :big, 0).items
  if not parser.input.is_at_end() { fail parser.input.error("this `)` has no `(`") }
  Parsed { items, slots: parser.slots }
}

// Parses up to a ')' or the end of the text. A switch of byte order lasts until then, so that every
// repetition of a group is laid out alike.
fn Parser.items(
  edit self,
  container: Container,
  first_order: ByteOrder,
  depth: Size,
) -> ParsedContents {
  decreases (max(max_nesting - depth, 0), 3)
  claim if succeeds { @input.remaining() <= old @input.remaining() }

  var contents = ParsedContents {}, order = first_order, star: Size? = none
  while @input.skip_to_token() is some(next) and next != ')' {
    if @input.eat(">") {
      order = :big
    } else if @input.eat("<") {
      order = :little
    } else {
      if star is some(offset) { fail @misplaced_star(offset) }

      // allow(deep-input): `parenthesized` limits the depth.
      match take @named_item(order, depth) {
        :item(item) => contents.items.push(item)
        :rest(rest, offset) => {
          if container is not :block { fail @misplaced_star(offset) }
          contents.rest = rest
          star = offset
        }
      }
    }
  }

  contents
}

fn Parser.misplaced_star(self, offset: Size) -> scan.ParseError {
  @input.error_at(offset, "only the last field or group directly in a block can have the count `*`")
}

// Parses an item that may have a name, as in "length:u16".
fn Parser.named_item(edit self, order: ByteOrder, depth: Size) -> Entry {
  decreases (max(max_nesting - depth, 0), 2)
  claim if succeeds { @input.remaining() < old @input.remaining() }

  first = @word()
  if first.text.is_empty() or not @input.eat_token(":") { return @item(first, order, depth) }
  if first.is_number() { fail @error(first, "a name can't start with a digit") }
  if @names.has(first.text) {
    fail @error(first, "the name `{first.text}` is already in use")
  }

  // The name is taken at once, but it's no count until its field has been read.
  @names[first.text] = none
  entry = @item(@word(), order, depth)
  if entry is :item(:integer(encoding, id)) and encoding.min == 0 { @names[first.text] = id }
  entry
}

// Parses the rest of the item that starts with this word, which is empty for a group.
fn Parser.item(edit self, word: Word, order: ByteOrder, depth: Size) -> Entry {
  decreases (max(max_nesting - depth, 0), 1)
  claim if succeeds {
    @input.remaining() < old @input.remaining() + min(word.text.size, 1)
  }

  if fill_named(word.text) is some(fill) { return @sized_string(word, fill) }

  item: Item = if word.text.is_empty() {
    :repeat(@parenthesized(:group, order, depth).items, :fixed(1))
  } else if length_named(word.text, "block", order) is some(encoding) {
    length = @block_length(word, encoding)
    :block(length, @parenthesized(:block, order, depth))
  } else {
    field_named(word, order) else fail @error(word, "`{word.text}` isn't a type of field")
  }

  @repeated(item)
}

// After `bytes` or `chars`, the brackets hold a size and not a number of repetitions.
fn Parser.sized_string(edit self, word: Word, fill: Fill) -> Entry {
  match @brackets() {
    :absent =>
      fail @stuck(:size, @error(word, "`{word.text}` needs a size, as in `{word.text}[8]`"))
    :count(size) => :item(:sized_string(fill, size))
    :star(offset) if fill is :exact => :rest(:string, offset)
    :star(offset) =>
      fail @input.error_at(offset, "`chars` can't have the size `*`, but `bytes` can")
  }
}

// Gives the item the count that follows it, if there is one.
fn Parser.repeated(edit self, take item: Item) -> Entry {
  match @brackets() {
    :absent => :item(item)
    :count(count) => :item(:repeat([item], count))
    :star(offset) if item_takes_a_byte(item) => :rest(:repeat([item]), offset)
    :star(offset) =>
      fail @input.error_at(offset, "`*` can't repeat something that could take no bytes")
  }
}

// Says whether the item takes a byte even when every named count is zero.
fn item_takes_a_byte(item: Item) -> Bool {
  match item {
    :integer(..) | :padding | :counted_string(_) | :terminated_string | :block(..) => true
    :sized_string(_, size) => size.is_never_zero()
    :repeat(body, count) => count.is_never_zero() and body.any(inner => item_takes_a_byte(inner))
  }
}

table fill_named(word: Str) -> Fill? {
  "bytes" => :exact
  "chars" => :zero_padded
  else    => none
}

fn field_named(word: Word, order: ByteOrder) -> Item? {
  if length_named(word.text, "str", order) is some(length) { return :counted_string(length) }

  match word.text {
    "pad" => :padding
    "cstr" => :terminated_string
    else => :integer(try encoding_named(word.text, order), word.offset)
  }
}

// Returns the length that a word such as "str16" or "block16" calls for.
fn length_named(word: Str, prefix: Str, order: ByteOrder) -> Encoding? {
  encoding_named("u{try word.strip_prefix(prefix)}", order)
}

// Parses what's between a block's word and its `(`, such as the "+4" of "block32+4".
fn Parser.block_length(edit self, word: Word, encoding: Encoding) -> BlockLength {
  extra = if @input.eat_token("+") { @extra(encoding) } else { 0 }
  if @input.skip_to_token() != '(' {
    message = "`{word.text}` needs its items in parentheses, as in `{word.text}(u8)`"
    fail @stuck(:block_items, @error(word, message))
  }

  BlockLength { encoding, extra }
}

fn Parser.extra(edit self, length: Encoding) -> u64 {
  word = @word()
  if word.text.to_u64() is some(extra) and length.holds(extra) { return extra }

  error = @error(word, "expected a decimal number from 0 to {length.max} after the `+`")
  fail if word.text.is_empty() { @stuck(:extra, error) } else { error }
}

fn Parser.parenthesized(
  edit self,
  container: Container,
  order: ByteOrder,
  depth: Size,
) -> ParsedContents {
  decreases (max(max_nesting - depth, 0), 0)
  claim if succeeds { @input.remaining() < old @input.remaining() }

  start = @input.offset()
  if not @input.eat("(") {
    fail @stuck(:item, @input.error("expected a field or a group"))
  }

  if depth >= max_nesting {
    fail @input.error_at(start, "groups can only nest {max_nesting} deep")
  }

  outer_names = @names.size
  contents = @items(container, order, depth + 1)
  if not @input.eat(")") { fail @input.error_at(start, "this `(` has no `)`") }

  // A group may repeat no times, so its fields can't be counts for what comes after it.
  for position in reverse outer_names..@names.size {
    @names.swap_remove(copy @names.key_at(position))
  }

  contents
}

// Parses a count in square brackets, if one comes next.
fn Parser.brackets(edit self) -> Brackets {
  if not @input.eat_token("[") { return :absent }
  @rest_of_brackets() catch error { fail @stuck(:count, error) }
}

fn Parser.rest_of_brackets(edit self) -> Brackets {
  word = @word()
  inside: Brackets = if word.is_number() {
    count =
      word.text.to_u64() else fail @error(word, "expected a decimal number that fits in a u64")
    :count(:fixed(count))
  } else if not word.text.is_empty() {
    :count(:slot(@slot_of(word)))
  } else if @input.eat("*") {
    :star(word.offset)
  } else {
    fail @error(word, "expected a number or a name")
  }

  @input.expect_token("]")
  inside
}

fn Parser.slot_of(edit self, name: Word) -> Size {
  field = @names.get(name.text) else fail @error(name, "no earlier field is named `{name.text}`")
  id = field else fail @error(name, "`{name.text}` isn't a single unsigned integer")
  @slots.get_or_insert(id, @slots.size)
}

// Returns the next word, which is empty if something else comes next.
fn Parser.word(edit self) -> Word {
  _ = @input.skip_to_token()
  Word { offset: @input.offset(), text: @input.eat_while(word_bytes) }
}

fn Parser.error(self, word: Word, message: Str) -> scan.ParseError {
  @input.error_at(word.offset, message)
}

// What the parser was looking for when it got stuck. `extra` is the number after a block's `+`.
type Wanted = item | size | count | extra | block_items

const stray_plus = "a `+` can only come just after a block's word, as in `block8+1(u8)`"
const stray_minus = "a block's length can add a number with `+`, but can't subtract one"

// A sign that's in the way is reported in place of what's missing, if it has a message here.
table sign_mistake(wanted: Wanted, next: u8) -> Str? {
  :item or :size or :count or :block_items | '+' => stray_plus
  :extra or :block_items                   | '-' => stray_minus
  _                                        | _   => none
}

// Returns the error for a sign that comes next, or else the usual one.
fn Parser.stuck(edit self, wanted: Wanted, take usual: scan.ParseError) -> scan.ParseError {
  next = @input.skip_to_token() else return usual
  @input.error(sign_mistake(wanted, next) else return usual)
}
