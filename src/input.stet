// What the class file and the questions have in common: their lines, words and comments, and how a
// message quotes them.
import unicode

// A line ends at everything that an editor may show as a new line, so that a comment can't hide
// what follows it. They come one at a time, since a list would take 16 bytes for each empty line.
pub type Lines { rest: Str }

pub fn lines(text: Str) -> Lines { Lines { rest: text } }

pub Lines is Iterator {
  fn next(edit self) -> Str? {
    if @rest.is_empty() { return none }
    (line, after) = unicode.split_prefix_where(@rest, c => not is_line_break(c))
    @rest = after[unicode.first_graphemes(after, 1).size..]  // CR LF is one grapheme.
    line
  }
}

fn is_line_break(c: Char) -> Bool { c is '\n'..='\r' | '\u{85}' | '\u{2028}' | '\u{2029}' }

// Returns a line's words, up to the first that begins a comment. So a project may be called C#.
pub fn words(line: Str) -> List<Str> {
  var all = line.words().list()
  if all.find_where(word => word.starts_with("#")) is some(comment) { all.truncate(comment) }
  all
}

const excerpt_bytes = 200

// Shortens input that's quoted in a message, since printing one takes several copies of it.
pub fn excerpt(text: Str) -> Text {
  if text.size > excerpt_bytes { "{text.first_bytes(excerpt_bytes)}..." } else { text }
}
