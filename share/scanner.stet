// Goes through a text one character at a time.

pub type Scanner { chars: List<Char>, pub readonly at: Int = 0 }
  claim 0 <= @at <= @chars.size

pub fn Scanner.new(text: Str) -> Scanner {
  var chars = List<Char>()
  for char in text.chars { chars.push(char) }
  Scanner { chars }
}

pub fn Scanner.peek(self, ahead: Int = 0) -> Char? { @chars.get(@at + ahead) }

pub fn Scanner.advance(edit self) {
  require @peek() is not none

  @at += 1
}

// Takes the next character if it's one of these.
pub fn Scanner.accept(edit self, choices: Str) -> Bool {
  next = @peek() else return false
  if not choices.contains("{next}") { return false }
  @advance()
  true
}

// Takes as many of these characters as come next.
pub fn Scanner.run_of(edit self, choices: Str) -> Text {
  var run = ""
  while @peek() is some(next) and @accept(choices) { run.push_char(next) }
  run
}

// Returns false, and takes nothing, if one of `stops` or the end of the text comes first.
pub fn Scanner.skip_past(edit self, closer: Char, stops: Str) -> Bool {
  for at in @at..@chars.size {
    next = @chars[at]
    if next == closer {
      @at = at + 1
      return true
    }

    if stops.contains("{next}") { return false }
  }

  false
}
