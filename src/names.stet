// The names that have been defined so far. A name can have several words, so they're kept in a
// trie of tokens.
import ./tokens { Token }

// Node 0 is the root, and the others are numbered as they're added.
pub type Names { children: Map<(Size, Text), Size> = Map(), lines: Map<Size, Size> = Map() }

pub fn Names.new() -> Names { Names {} }

// From now on the name refers to this line, even if it had another.
pub fn Names.define(edit self, name: [Token], line: Size) {
  var node: Size = 0
  for token in name {
    fresh = @children.size + 1
    node = @children.get_or_insert((node, token.text), fresh)
  }

  @lines[node] = line
}

pub data Found { line: Size, token_count: Size }

// The longest name that these tokens begin with.
pub fn Names.find(self, tokens: [Token]) -> Found? {
  var node: Size = 0, found: Found? = none
  for at, token in tokens {
    node = @children.get((node, token.text)) else break
    if @lines.get(node) is some(line) { found = Found { line, token_count: at + 1 } }
  }

  found
}
