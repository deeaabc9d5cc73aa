// Matches the names in a park file to its posts.
import unicode
import /src/park { Post, PostId }
import ./statements { Statement, single_spaced }

// The posts that have been named so far.
pub type Names { pub readonly posts: List<Post>, by_key: Map<Text, PostId> }

pub fn Names.new() -> Names { Names { posts: [], by_key: Map() } }

pub spec fn Names.post_named(self, name: Str) -> PostId? { @by_key.get(post_key(name)) }

// Each name that was known earlier still stands for the same post.
pub spec fn Names.keep_all_of(self, earlier: Names) -> Bool {
  every key, post in earlier.by_key { @by_key.get(key) == post }
}

pub fn Names.find_or_add(edit self, statement: Statement, name: Str) -> PostId {
  key = post_key(name)
  if @by_key.get(key) is some(known) { return known }
  post = PostId(@posts.size)
  @posts.push(Post { name, line: statement.line })
  @by_key[key] = post
  post
}

pub fn Names.find(self, statement: Statement, name: Str) -> PostId {
  claim if succeeds { @post_named(name) == result }

  if name.is_empty() { fail statement.malformed() }
  @by_key.get(post_key(name)) else fail statement.mistake("no segment starts or ends at \"{name}\"")
}

// Names that differ only in their case, in characters that can't be seen, or in marks that look
// alike are one post.
fn post_key(name: Str) -> Text {
  visible = unicode.split_where(name, unicode.is_default_ignorable).join("")
  var key = ""
  for char in unicode.name_key(single_spaced(visible)).chars { key.push_char(plain_mark(char)) }
  key
}

fn plain_mark(char: Char) -> Char {
  match char {
    '‘' | '’' | 'ʻ' | 'ʼ' => '\''
    '“' | '”' => '"'
    '‐' | '‑' | '–' | '—' => '-'
    else => char
  }
}
