// The names that have been defined so far. A name can have several words, so they're kept in a
// trie of tokens.
import ./tokens { Token }

pub spec data Name { words: List<Text> }

pub spec fn name_of(tokens: [Token]) -> Name { Name { words: tokens.map(token => token.text) } }

spec fn Name.then(self, word: Text) -> Name { Name { words: @words + [word] } }

// Node 0 is the root, and the others are numbered as they're added. For proofs, `paths` has the
// words that lead to each node, and `meanings` is a plain map from each name to its line.
pub type Names {
  children: Map<(Size, Text), Size> = Map(),
  lines: Map<Size, Size> = Map(),
  paths: ProofOnly<List<Name>> = proof_only([Name { words: [] }]),
  pub readonly meanings: ProofOnly<SpecMap<Name, Size>> = proof_only(SpecMap()),
}
  claim @paths.size == @children.size + 1 and @paths[0].words.is_empty()
  claim every key, child in @children {
    key.0 < @paths.size and child < @paths.size and @paths[child] == @paths[key.0].then(key.1)
  }
  // No two nodes have the same path, and each can be reached from those on its way.
  claim every b in 0..@paths.size {
    every a in 0..b { @paths[a] != @paths[b] }
  }
  claim every node in 0..@children.size + 1 {
    every path in @paths {
      if is_on_the_way(@paths[node], path) {
        any key, _ in @children {
          key.0 == node and key.1 == path.words[@paths[node].words.size]
        }
      }
    }
  }
  // The trie holds just what the plain map does.
  claim every node, _ in @lines { node < @paths.size }
  claim every node in 0..@children.size + 1 { @lines.get(node) == @meanings.get(@paths[node]) }
  claim every name: Name {
    if @meanings.has(name) { @paths.has(name) }
  }

spec fn is_on_the_way(short: Name, long: Name) -> Bool {
  short.words.size < long.words.size and long.words[..short.words.size] == short.words
}

pub fn Names.new() -> Names {
  claim every name: Name { not result.meanings.has(name) }

  Names {}
}

// From now on the name refers to this line, even if it had another.
pub fn Names.define(edit self, name: [Token], line: Size) {
  claim @meanings == (old @meanings).with_entry(name_of(name), line)

  var node: Size = 0
  for done, token in name {
    invariant node < @paths.size and @paths[node] == name_of(name[..done])
    invariant identical(@meanings, old @meanings)

    node = @child(node, token.text)
  }

  @lines[node] = line
  @meanings = proof_only(@meanings.with_entry(name_of(name), line))
}

// The node that this word leads to, which is added if it's new.
fn Names.child(edit self, node: Size, word: Text) -> Size {
  proved require node < @paths.size
  claim result < @paths.size and @paths[result] == (old @paths)[node].then(word)
  claim identical(@meanings, old @meanings)

  if @children.get((node, word)) is some(child) { return child }
  spec path = @paths[node].then(word)
  prove every other in @paths { other != path and not is_on_the_way(path, other) } by {
    prove if other == path or is_on_the_way(path, other) {
      is_on_the_way(@paths[node], other) and other.words[@paths[node].words.size] == word
    }
  }

  fresh = @children.size + 1
  @children[(node, word)] = fresh
  @paths = proof_only(@paths + [path])
  fresh
}

pub data Found { line: Size, token_count: Size }

// Whether `found` is the longest name that the tokens begin with, or none if there isn't one.
pub spec fn Names.is_longest(self, found: Found?, tokens: [Token]) -> Bool {
  longest = found?.token_count else 0
  (if found is some(name) {
    1 <= longest <= tokens.size and @meanings.get(name_of(tokens[..longest])) == name.line
  }) and every count in longest + 1..tokens.size + 1 { not @meanings.has(name_of(tokens[..count])) }
}

pub fn Names.find(self, tokens: [Token]) -> Found? {
  claim @is_longest(result, tokens)

  var node: Size = 0, found: Found? = none
  for at, token in tokens {
    invariant node < @paths.size and @paths[node] == name_of(tokens[..at])
    invariant @is_longest(found, tokens[..at])

    prove every count in at + 1..tokens.size + 1 {
      is_on_the_way(@paths[node], name_of(tokens[..count]))
        and name_of(tokens[..count]).words[at] == token.text
    }

    node = @children.get((node, token.text)) else break
    prove @paths[node] == name_of(tokens[..at + 1])
    if @lines.get(node) is some(line) { found = Found { line, token_count: at + 1 } }
  }

  found
}
