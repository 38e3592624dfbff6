part of transcoder

// The code points of a file from somewhere in a line on, with no marks and with `line_break` for
// each line break. It's none if there's a mixture, a byte that its encoding doesn't define, or a
// CR CR LF, which could be one line break or two.
pub spec fn text_of(source: Source, line: Int, bytes: [u8], line_break: [Int]) -> [Int]? {
  decreases bytes.size

  if bytes.is_empty() { return [] }
  encoding = try source.reading_of(line)
  (code, size) = try characters.first_of(encoding, bytes)
  if code == 0x0d
      and characters.first_of(encoding, bytes[size..]) is some((0x0d, second))
      and characters.first_of(encoding, bytes[size + second..]) is some((0x0a, _)) {
    return none
  }

  if code == 0x0d and characters.first_of(encoding, bytes[size..]) is some((0x0a, more)) {
    return line_break + try text_of(source, line + 1, bytes[size + more..], line_break)
  }

  if code is 0x0d | 0x0a {
    return line_break + try text_of(source, line + 1, bytes[size..], line_break)
  }

  (if code == 0xfeff { [] } else { [code] }) + try text_of(source, line, bytes[size..], line_break)
}

pub spec fn Target.line_break(self) -> [Int] {
  match @line_ending {
    :crlf => [0x0d, 0x0a]
    :cr => [0x0d]
    else => [0x0a]
  }
}

pub spec fn Target.opening(self) -> [Int] {
  if @encoding is :utf8_bom | :utf16_le | :utf16_be { [0xfeff] } else { [] }
}

// What a file's copy has to read as.
pub spec fn text_of_copy(original: [u8], source: Source, target: Target) -> [Int]? {
  target.opening() + try text_of(source, 1, original, target.line_break())
}

// What the whole copy will read as, if `rest` is what's left of the original.
pub spec fn Transcoder.final_text(self, rest: [u8]) -> [Int]? {
  @text + try text_of(@decoder.source, @decoder.line_number, rest, @target.line_break())
}

// Whether the bytes that come later can't change how the next character is read.
spec fn sees_enough(bytes: [u8], later: [u8]) -> Bool {
  later.is_empty() or bytes.size >= lookahead
}

// Whether what's been written since `before` is just what `out` has gained.
pub spec fn Transcoder.has_added(self, before: Transcoder, old_out: [u8], out: [u8]) -> Bool {
  old_out.is_prefix_of(out) and @written == before.written + out[old_out.size..]
}

// Whether a flaw really keeps a text from having a copy. This takes a false mark on trust.
pub spec fn Flaw.spoils(self, text: [Int]?, target: Target) -> Bool {
  match self {
    :mixture | :undefined_byte(_) | :doubled_cr => text is none
    :missing_character(character, _) => characters.lacks(target.encoding, character)
      and if text is some(codes) { codes.has(Int(character)) }
    :false_mark => code_pages.all.has(target.encoding)
  }
}
