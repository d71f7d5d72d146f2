// The checker's own scan of a printf format. It finds where each placeholder is, which the C
// library doesn't report. A placeholder is %[N$][flags][width][.precision][length]letter.
// In a PO file, a macro such as <PRIu64> can stand for the length and the letter.
import scan { Scanner }
import ./kinds { Kind }

// printf keeps argument numbers, widths and precisions in an int.
const int_max = 2_147_483_647

// An argument's position in the call, counted from 1.
pub type Argument = Int where it >= 1

// One use of an argument: a placeholder's value, or a width or a precision that's written `*`.
pub data Read { argument: Argument, kind: Kind, is_numbered: Bool }

pub type Amount = absent | fixed(written: Text, value: Int) | star(Read)

// The end of a placeholder. `expanded` is what printf gets, which differs only for a macro.
pub data Conversion { written: Text, expanded: Text, letter: Char }

pub fn Conversion.is_macro(self) -> Bool { @written != @expanded }

pub fn Conversion.is_integer(self) -> Bool {
  @letter is 'd' | 'i' | 'o' | 'u' | 'x' | 'X' | 'b' | 'B'
}

pub data Placeholder {
  // The wording since the previous placeholder. It includes any %% and %m, which read no argument.
  before: Text,
  written: Text,
  flags: Text,
  width: Amount,
  precision: Amount,
  conversion: Conversion,
  value: Read,
}

pub data Format {
  placeholders: List<Placeholder>,
  after: Text,              // the wording after the last placeholder
  error_texts: List<Text>,  // each %m, as it's written
}

pub type Mistake = unfinished | unknown | writes_memory | number_out_of_range
pub data Malformed { written: Text, mistake: Mistake }

spec fn Amount.all_reads(self) -> [Read] {
  if self is :star(read) { [read] } else { [] }
}

pub spec fn Format.all_reads(self) -> [Read] {
  @placeholders.flat_map(each => each.width.all_reads() + each.precision.all_reads() + [each.value])
}

// Returns every use of an argument, in the order that printf makes them.
pub fn Format.reads(self) -> List<Read> {
  claim result == @all_reads()

  var reads = List<Read>()
  for placeholder in @placeholders {
    if placeholder.width is :star(width) { reads.push(width) }
    if placeholder.precision is :star(precision) { reads.push(precision) }
    reads.push(placeholder.value)
  }

  reads
}

// The arguments that one placeholder reads.
pub data Binding { value: Argument, width: Argument?, precision: Argument? }

fn Amount.argument(self) -> Argument? {
  if self is :star(read) { read.argument } else { none }
}

pub fn Placeholder.binding(self) -> Binding {
  // The claims about stars and choices call this too, so a slip here would change them as well.
  claim result.value == @value.argument
  claim if @width is :star(read) { result.width == read.argument } else { result.width is none }
  claim if @precision is :star(read) {
    result.precision == read.argument
  } else {
    result.precision is none
  }

  Binding { value: @value.argument, width: @width.argument(), precision: @precision.argument() }
}

// Whether it has a * with no number, whose argument then comes from nothing but its position.
pub fn Placeholder.has_bare_star(self) -> Bool {
  @width is :star(Read { is_numbered: false, .. })
    or @precision is :star(Read { is_numbered: false, .. })
}

fn number_text(argument: Argument?) -> Text {
  if argument is some(number) { "{number}$" } else { "" }
}

fn Amount.spelling(self, argument: Argument?) -> Text {
  match self {
    :absent => ""
    :fixed(written, _) => written
    :star(_) => "*{number_text(argument)}"
  }
}

// Returns the placeholder as it was written, but with these numbers, or with none at all.
pub fn Placeholder.spelling(self, binding: Binding? = none) -> Text {
  point = if @precision is :absent { "" } else { "." }
  width = @width.spelling(binding?.width)
  precision = @precision.spelling(binding?.precision)
  "%{number_text(binding?.value)}{@flags}{width}{point}{precision}{@conversion.written}"
}

// Returns the whole message, with the numbers that `binding_at` gives for each placeholder.
pub fn Format.spelling(self, binding_at: fn(Size) -> Binding?) -> Text {
  var text = ""
  for index, placeholder in @placeholders {
    text.add(placeholder.before)
    text.add(placeholder.spelling(binding_at(index)))
  }

  text + @after
}

pub fn Format.with_numbers(self) -> Text { @spelling(index => @placeholders[index].binding()) }

pub fn Format.without_numbers(self) -> Text { @spelling(_ => none) }

pub fn Format.has_dollar_in_wording(self) -> Bool {
  @after.has('$') or @placeholders.any(placeholder => placeholder.before.has('$'))
}

// Whether the wording has what looks like a placeholder's number, as in `%s$2` or `2$%s`.
pub fn Format.has_number_in_wording(self) -> Bool {
  claim if result { @has_dollar_in_wording() }

  for index, placeholder in @placeholders {
    following = if @placeholders.get(index + 1) is some(next) { next.before } else { @after }
    if placeholder.before.bytes is [.., '0'..='9', '$'] { return true }
    if following.bytes is ['$', '0'..='9', ..] { return true }
  }

  false
}

const digits = ascii_set("0123456789")
const flag_characters = ascii_set("-+ #0'I")
const length_characters = ascii_set("hlLqjzZt")
const macro_size_characters = ascii_set_where(c => c is '0'..='9' | 'A'..='Z')

// `unnumbered` counts the reads so far that had no number. Each takes the next argument.
type Parser { input: Scanner, unnumbered: Int = 0 }

fn to_c_int(written: Str) -> Int {
  number = written.to_int() else fail Mistake.number_out_of_range
  if number > int_max { fail Mistake.number_out_of_range }
  number
}

// Consumes `N$` if it comes next.
fn Parser.number(edit self) -> Argument? {
  var ahead = @input
  written = ahead.eat_while(digits)
  if written.is_empty() or not ahead.eat("$") { return none }

  @input = ahead
  Argument.of(to_c_int(written)) else fail Mistake.number_out_of_range
}

fn Parser.read(edit self, number: Argument?, kind: Kind) -> Read {
  if number is some(argument) { return Read { argument, kind, is_numbered: true } }

  @unnumbered += 1
  Read { argument: @unnumbered, kind, is_numbered: false }
}

fn Parser.amount(edit self) -> Amount {
  if @input.eat("*") {
    number = @number()
    return :star(@read(number, :int))
  }

  written = @input.eat_while(digits)
  if written.is_empty() { :absent } else { :fixed(written, to_c_int(written)) }
}

fn Parser.precision(edit self) -> Amount {
  if not @input.eat(".") { return :absent }

  amount = @amount()
  if amount is :absent { :fixed("", 0) } else { amount }
}

// Consumes the rest of a macro, after its <PRI.
fn Parser.macro(edit self) -> (Conversion, Kind?) {
  letter = @input.next() else fail Mistake.unfinished
  size = @input.eat_while(macro_size_characters)
  if not @input.eat(">") or letter is not 'd' | 'i' | 'o' | 'u' | 'x' | 'X' { fail Mistake.unknown }

  length = kinds.macro_length(size) else fail Mistake.unknown
  conversion = Conversion { written: "<PRI{letter}{size}>", expanded: "{length}{letter}", letter }
  (conversion, kinds.of_conversion(size, letter))
}

// The kind is none if the conversion doesn't read a value that may be printed.
fn Parser.conversion(edit self) -> (Conversion, Kind?) {
  if @input.eat("<PRI") { return @macro() }

  length = @input.eat_while(length_characters)
  letter = @input.next() else fail Mistake.unfinished
  written = "{length}{letter}"
  (Conversion { written, expanded: written, letter }, kinds.of_conversion(length, letter))
}

// Whether it has the letter of a string, if it reads one.
pub spec fn has_string_letter(found: Placeholder) -> Bool {
  if found.value.kind is :string | :wide_string { found.conversion.letter is 's' | 'S' }
}

// Consumes what follows the % at `start`. Returns none for %m, which prints the last error's text.
fn Parser.placeholder(edit self, start: Size, before: Str) -> Placeholder? {
  claim if succeeds and result is some(found) { has_string_letter(found) }
  claim @unnumbered >= old @unnumbered
  claim if succeeds and result is some(found) and not found.value.is_numbered {
    old @unnumbered < found.value.argument <= @unnumbered
  }

  number = @number()
  flags = @input.eat_while(flag_characters)
  width = @amount()
  precision = @precision()
  (conversion, kind) = @conversion()

  if conversion.letter == 'n' { fail Mistake.writes_memory }

  names_argument = number is not none or width is :star(_) or precision is :star(_)
  if conversion.written == "m" and not names_argument { return none }

  value = @read(number, kind else fail Mistake.unknown)
  written = @input.text_since(start)
  Placeholder { before, written, flags, width, precision, conversion, value }
}

// Whether the placeholders that have no number take their arguments in rising order.
pub spec fn takes_in_turn(placeholders: [Placeholder]) -> Bool {
  every j, later in placeholders {
    every i in 0..j {
      placeholders[i].value.is_numbered
        or later.value.is_numbered
        or placeholders[i].value.argument < later.value.argument
    }
  }
}

pub fn parse(text: Str) -> Format {
  claim if succeeds { takes_in_turn(result.placeholders) }
  claim if succeeds {
    every found in result.placeholders { has_string_letter(found) }
  }

  var parser = Parser { input: scan.new(text) }
  var placeholders = List<Placeholder>(), wording = "", error_texts = List<Text>()
  loop {
    invariant every done in placeholders {
      done.value.is_numbered or done.value.argument <= parser.unnumbered
    }

    wording.add(parser.input.eat_until('%'))
    start = parser.input.offset()
    if not parser.input.eat("%") { return Format { placeholders, after: wording, error_texts } }

    if parser.input.eat("%") {
      wording.add("%%")
      continue
    }

    found = parser.placeholder(start, wording) catch mistake {
      fail Malformed { written: parser.input.text_since(start), mistake }
    }

    if found is some(placeholder) {
      placeholders.push(placeholder)
      wording.clear()
    } else {
      written = parser.input.text_since(start)
      wording.add(written)
      error_texts.push(written)
    }
  }
}
