// Recognizes variables, in two ways that are meant to differ.
//
// Looking back from a path's start, `follows_variable` only asks whether a variable may end there.
// Any closing mark will do, even the bracket of (x86) or the sign of 5%. A wrong yes just makes the
// path's place a guess, while a wrong no could place it in a folder that it doesn't mean.
//
// Reading from the left, `variable_end` needs the whole variable, with its opening mark and a name.
// It decides where a name begins and whether it's partly written, and a wrong yes there would list
// harmless text like (OLD)~1. It's also the only way to tell %A%~1 from %A%out%~1.
part of mentions

// Returns true if a variable may end just before this position.
fn Scanner.follows_variable(self, at: Int) -> Bool {
  @folded.get(at - 1) is some('%' | '}' | ')' | ']' | '!') or @follows_open_variable(at)
}

// Returns true just after a variable that has no closing mark: $base, $env:base, %1, %%f or %~dp1.
fn Scanner.follows_open_variable(self, at: Int) -> Bool {
  word = @skip_back_over_word(at)
  word < at and match @folded.get(word - 1) {
    some('$') => true
    some(':') => @has_at(@skip_back_over_word(word - 1) - 1, "$")
    some('%') => at == word + 1
    some('~') => @has_at(word - 2, "%") and not @has_at(word - 2, own_folder)
    else => false
  }
}

fn Scanner.skip_back_over_word(self, end: Int) -> Int {
  var at = end
  while @is_letter_or_digit(at - 1) { at -= 1 }
  at
}

// Returns the end of a variable that begins here.
fn WrittenLine.variable_end(self, at: Int) -> Int? {
  match try @scanner.folded.get(at) {
    '%' => @percent_variables_end(at)
    '!' => try @scanner.closing_mark(at, '!') + 1
    '[' => try @scanner.closing_mark(at, ']') + 1
    '$' if @closers.get(at + 1) is some(closer) => closer + 1
    '$' if @scanner.is_letter_or_digit(at + 1) => {
      end = @scanner.skip_word(at + 1)
      has_scope = @scanner.has_at(end, ":") and @scanner.is_letter_or_digit(end + 1)
      if has_scope { @scanner.skip_word(end + 1) } else { end }
    }
    else => none
  }
}

// Two percent signs have been unescaped to one, but in %A%%B% they close one variable and open the
// next. Those are read together. In %%a%%b each pair opens one, and in %%a%% the second closes it.
fn WrittenLine.percent_variables_end(self, start: Int) -> Int? {
  var at = start
  while @scanner.closing_mark(at, '%') is some(closer) {
    is_doubled = @spellings[closer] == "%%"
    if at == start and @spellings[start] == "%%" {
      if is_doubled and not @scanner.is_letter_or_digit(closer + 1) { return closer + 1 }
      break
    }

    if not is_doubled { return closer + 1 }
    if @scanner.has_at(closer, own_folder) { return closer }
    at = closer
  }

  @scanner.argument_end(at) else if at > start { at + 1 } else { none }
}

// Returns where the variable that opens here is closed.
fn Scanner.closing_mark(self, opener: Int, mark: Char) -> Int? {
  if mark == '%' and @folded.get(opener + 1) is some('0'..='9') { return none }

  signs = if mark == ']' { "-." } else { "-.()[]%" }  // As in !NAMES[%i%]!
  var at = opener + 1
  while @folded.get(at) is some(c)
      and c != mark
      and (@is_letter_or_digit(at) or signs.chars.has(c)) {
    at += 1
  }

  if at == opener + 1 { return none }
  if mark != ']' and @has_at(at, ":") { at = try @value_edit_end(at, mark) }
  if @folded.get(at) == mark { at } else { none }
}

// A batch file can take part of a value, as in %NAME:~0,6%, or change it, as in %NAME: =%. Any
// other marker there is likelier to be an alias's.
fn Scanner.value_edit_end(self, colon: Int, mark: Char) -> Int? {
  is_slice = @has_at(colon, ":~")
  var at = if is_slice { colon + 2 } else { colon + 1 }
  while @folded.get(at) is some(c) and c != mark and not @has_at(at, @rule.marker) { at += 1 }
  if is_slice or @folded[colon..at].has('=') { at } else { none }
}

// Returns the end of a batch file's argument or loop variable: %1, %f, or either after %~dp.
fn Scanner.argument_end(self, percent: Int) -> Int? {
  var at = percent + 1
  if @has_at(at, "~") {
    at += 1
    while @folded.get(at) is some(c) and "FDPNXSATZ".chars.has(c) { at += 1 }
  }

  if @folded.get(at) is some('0'..='9' | 'A'..='Z') { return at + 1 }
  if at > percent + 2 { at } else { none }  // The last of the letters was the variable's own.
}

fn Scanner.skip_word(self, start: Int) -> Int {
  var at = start
  while @is_letter_or_digit(at) and @foreign_name_end(at) is none { at += 1 }
  at
}

// Leaves out the brackets around a marker, which may hold a command with a path in it.
fn Scanner.closing_brackets(self) -> Map<Int, Int> {
  var closers = Map<Int, Int>(), open = List<Int>()
  for at, c in @folded {
    if c is '(' | '{' {
      open.push(at)
    } else if c is ')' | '}' {
      if open.pop() is some(opener) { closers[opener] = at }
    } else if @has_at(at, @rule.marker) and not @is_letter_or_digit(at) {
      open.clear()
    }
  }

  closers
}
