// Reads and writes trees as text, as in `html(head(title), body(p, "a label with spaces"))`.

part of tree

// A label with any other character, or with none, is written as a JSON string.
const unquoted = ascii_set_where(c => c is '!'..='~' and c is not '(' | ')' | ',' | '"')

// Reads a tree in the notation that it's printed in. Whitespace between the parts is ignored.
pub fn Tree.parse(text: Str) -> Tree fails scan.ParseError {
  claim never panics
  claim terminates

  var input = scan.new(text)
  var nodes: List<Node> = [Node { label: read_label(edit input), depth: 0 }]
  var depth = depth_of_next(edit input, 0)
  while depth > 0 {
    invariant is_outline(nodes) and depth <= nodes[nodes.size - 1].depth + 1
    decreases input.remaining()

    nodes.push(Node { label: read_label(edit input), depth })
    depth = depth_of_next(edit input, depth)
  }

  skip_spaces(edit input)
  input.expect_end()
  Tree { nodes }
}

// Reads the punctuation after a label that's at `depth`. Returns 0 if that completes the tree.
fn depth_of_next(edit input: scan.Scanner, depth: Int) -> Int {
  claim if succeeds { result <= depth + 1 }

  if eat_mark(edit input, "(") and not eat_mark(edit input, ")") { return depth + 1 }

  var open = depth
  while open > 0 and not eat_mark(edit input, ",") {
    if not eat_mark(edit input, ")") {
      fail input.error("expected a comma or a closing parenthesis")
    }

    open -= 1
  }

  open
}

fn eat_mark(edit input: scan.Scanner, mark: Str) -> Bool {
  skip_spaces(edit input)
  input.eat(mark)
}

// The scanner itself only skips ASCII's.
fn skip_spaces(edit input: scan.Scanner) { _ = input.eat_chars_while(is_spacing) }

// U+FEFF is the byte-order mark that some editors put at the start of a file.
fn is_spacing(c: Char) -> Bool { c.is_space() or c == '\u{feff}' }

fn read_label(edit input: scan.Scanner) -> Text {
  skip_spaces(edit input)
  if input.peek_byte() == '"' { return read_quoted_label(edit input) }

  // Letters outside ASCII can't be mistaken for punctuation, so they needn't be quoted here.
  label = input.eat_chars_while(c => if Int(c) > 127 {
    not is_spacing(c)
  } else {
    unquoted.has(u8(Int(c)))
  })

  if label.is_empty() { fail input.error("expected a label") }
  label
}

fn read_quoted_label(edit input: scan.Scanner) -> Text {
  start = input.offset()
  input.expect_token(`"`)
  while not input.eat(`"`) {
    _ = input.eat(`\`)
    if input.next() is none { fail input.error_at(start, "this quote is never closed") }
  }

  // Every such half would be read as U+FFFD, and so different labels would count as one.
  quoted = input.text_since(start)
  if json.has_lone_surrogate(quoted) {
    fail input.error_at(start, "this label has half a surrogate pair")
  }

  json.try_decode<Text>(quoted)
    else fail input.error_at(start, "this label isn't a valid JSON string")
}

pub Tree is Shown {
  fn text(self) -> Text {
    claim never panics

    var out = "", open = 0
    for node in @nodes {
      if node.depth > open {
        out.add("(")
      } else if node.depth > 0 {
        out.add("{")".repeat(open - node.depth)}, ")
      }

      if needs_quotes(node.label) { out.add(json.quote(node.label)) } else { out.add(node.label) }
      open = node.depth
    }

    out + ")".repeat(open)
  }
}

fn needs_quotes(label: Str) -> Bool {
  label.is_empty() or not label.bytes.all(byte => unquoted.has(byte))
}
