// Steps through JSON that's too long to hold. Only a value that's asked for is ever in memory. The
// syntax is checked as it arrives, so that a missing bracket can't draw in the rest of the file.
import io
import json

pub const white_space = ascii_set(" \t\r\n")

// The syntax is wrong, or a value isn't the object or array that was to be stepped through.
pub data BrokenJson { message: Text }

pub unique type JsonStream {
  input: io.Reader,
  at: Size = 0,              // In the input's buffer.
  is_keeping: Bool = false,  // Whether the bytes before `at` are still needed.
}

pub fn JsonStream.new(take input: io.Reader) -> JsonStream { JsonStream { input } }

// `visit` gets each member's name, and has to read or skip its value.
pub fn JsonStream.each_member<E>(
  edit self,
  visit: fn(edit JsonStream, Str) fails E | BrokenJson | io.Error,
) {
  @require_mark('{', "an object")
  if @eat_mark('}') { return }
  loop {
    if @next_mark() != '"' { fail @expected("a string") }
    name = @read_value()
    @require_mark(':', "a colon")
    visit(edit self, name.root().as_text() else panic("it starts with a quote"))
    if @ends_list('}') { return }
  }
}

// `visit` has to read or skip each item.
pub fn JsonStream.each_item<E>(
  edit self,
  visit: fn(edit JsonStream) fails E | BrokenJson | io.Error,
) {
  @require_mark('[', "an array")
  if @eat_mark(']') { return }
  loop {
    visit(edit self)
    if @ends_list(']') { return }
  }
}

pub fn JsonStream.read_value(edit self) -> json.Doc {
  _ = @next_mark()
  @forget()
  @is_keeping = true
  @skip_value()
  @is_keeping = false

  options = json.Options { allow_duplicates: true, keep_deeper_raw: true }
  json.parse_with(@input.buffered()[..@at], options) catch e { fail BrokenJson { message: "{e}" } }
}

// Skips a value, and keeps only the string that's in it under these members' names, if there's one.
// Of members that share a name, the last is used.
pub fn JsonStream.read_text_at(edit self, names: [Str]) -> Text? {
  var found: Text? = none
  if names.is_empty() and @next_mark() == '"' {
    found = @read_value().root().as_text()
  } else if names.first() is some(wanted) and @next_mark() == '{' {
    @each_member((edit stream, name) => {
      if name == wanted { found = stream.read_text_at(names[1..]) } else { stream.skip_value() }
    })
  } else {
    @skip_value()
  }

  found
}

// Skips the next value if it's null, and returns whether it was.
pub fn JsonStream.skip_null(edit self) -> Bool {
  is_null = @next_mark() == 'n'
  if is_null { @skip_value() }
  is_null
}

pub fn JsonStream.skip_value(edit self) {
  var closers = List<u8>()
  loop {
    if closers.last() == '}' {
      @skip_string()
      @require_mark(':', "a colon")
    }

    if @start_value() is some(closer) and not @eat_mark(closer) {
      closers.push(closer)
      continue
    }

    while closers.last() is some(closer) and @ends_list(closer) { _ = closers.pop() }
    if closers.is_empty() { return }
  }
}

pub fn JsonStream.finish(edit self) {
  if @next_mark() is not none { fail @expected("the end of the input") }
}

// Skips an opening bracket and returns the one that will close it, or skips any other value whole.
fn JsonStream.start_value(edit self) -> u8? {
  if @eat_mark('[') { return ']' }
  if @eat('{') { return '}' }
  match @peek() {
    some('"') => @skip_string()
    some('t') => @skip_word("true")
    some('f') => @skip_word("false")
    some('n') => @skip_word("null")
    some('-' | '0'..='9') => @skip_number()
    else => fail @expected("a value")
  }

  none
}

fn JsonStream.skip_word(edit self, word: Str) {
  for letter in word.bytes {
    if not @eat(letter) { fail @expected(word) }
  }
}

fn JsonStream.skip_number(edit self) {
  _ = @eat('-')
  if not @eat('0') { @skip_digits() }
  if @eat('.') { @skip_digits() }
  if @eat('e') or @eat('E') {
    _ = @eat('+') or @eat('-')
    @skip_digits()
  }
}

const digits = ascii_set("0123456789")
const hex_digits = ascii_set("0123456789abcdefABCDEF")
const short_escapes = ascii_set(`"\/bfnrt`)
const plain_characters = ascii_set_where(c => c >= ' ' and c != '"' and c != '\\')

fn JsonStream.skip_digits(edit self) {
  if not @eat_one_of(digits) { fail @expected("a digit") }
  while @eat_one_of(digits) {}
}

fn JsonStream.skip_string(edit self) {
  @require_mark('"', "a string")
  loop {
    while @eat_one_of(plain_characters) {}
    if @eat('"') { return }
    if @eat('\\') { @skip_escape() } else { @skip_wide_character() }
  }
}

fn JsonStream.skip_escape(edit self) {
  if @eat_one_of(short_escapes) { return }
  if not @eat('u') { fail @expected("an escape") }
  for _ in 0..4 {
    if not @eat_one_of(hex_digits) { fail @expected("a hexadecimal digit") }
  }
}

fn JsonStream.skip_wide_character(edit self) {
  if @peek() is not some(128..=255) { fail @expected("a closing quote") }
  @look_ahead(4)
  (_, size) = @input.buffered().decode_char(@at) else fail @expected("UTF-8")
  @at += size
}

// Consumes the comma or the bracket that follows an item, and returns true for the bracket.
fn JsonStream.ends_list(edit self, closer: u8) -> Bool {
  if @eat_mark(',') { return false }
  @require_mark(closer, "a comma or a closing bracket")
  true
}

fn JsonStream.require_mark(edit self, mark: u8, name: Str) {
  if not @eat_mark(mark) { fail @expected(name) }
}

fn JsonStream.eat_mark(edit self, mark: u8) -> Bool { @next_mark() == mark and @eat(mark) }

// Skips any white space, and looks at what follows.
fn JsonStream.next_mark(edit self) -> u8? {
  while @eat_one_of(white_space) {}
  @peek()
}

inline fn JsonStream.eat(edit self, byte: u8) -> Bool {
  if @peek() != byte { return false }
  @at += 1
  true
}

inline fn JsonStream.eat_one_of(edit self, set: AsciiSet) -> Bool {
  if not set.has(@peek() else return false) { return false }
  @at += 1
  true
}

inline fn JsonStream.peek(edit self) -> u8? {
  if @at == @input.buffered().size { @look_ahead(1) }
  @input.buffered().get(@at)
}

fn JsonStream.look_ahead(edit self, count: Size) {
  if not @is_keeping { @forget() }
  _ = @input.fill(@at + count)
}

fn JsonStream.forget(edit self) {
  @input.skip(@at)
  @at = 0
}

fn JsonStream.expected(self, what: Str) -> BrokenJson {
  BrokenJson { message: "expected {what}, at byte {@input.position() + @at + 1} of the JSON" }
}
