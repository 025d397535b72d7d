// Reads the comments above a PO entry, to tell whether it's fuzzy.
//
// An obsolete entry is written in `#~` comments, and a flag above it is its own. po_file's reader
// of entries can't be used to find one, since it refuses what it doesn't understand, and a comment
// may hold prose or half an entry. So this module reads the same tokens by a looser rule.
import scan { Scanner }
import ./po_tokens { Keyword, eat_keyword, eat_slot }

const flag_separators = ascii_set(", \t\r")

// Returns none at any other word, or at a msgstr whose number is malformed.
fn next_keyword(edit scanner: Scanner) -> Keyword? {
  for keyword in Keyword.all {
    if not eat_keyword(edit scanner, keyword) { continue }
    is_numbered = keyword == :msgstr and scanner.skip_to_token() == '['
    return if is_numbered and not eat_slot(edit scanner) { none } else { keyword }
  }

  none
}

// Whether these lines, each without its `#~`, give a msgid and then a msgstr. Nothing in them is
// refused: where a line stops making sense, the rest of it is just a comment.
fn has_obsolete_entry(lines: [Str]) -> Bool {
  var keyword: Keyword? = none, has_id = false
  for line in lines {
    var scanner = scan.new(line), unused = List<u8>()
    while scanner.skip_to_token() is not none {
      if scanner.eat("\"") {
        if keyword == :msgstr and has_id { return true }
        if keyword == :msgid { has_id = true }
        po_tokens.parse_string(edit scanner, edit unused) catch _ { break }
      } else {
        keyword = next_keyword(edit scanner)
        if keyword is none { break }
      }
    }
  }

  false
}

// Older tools wrote flags after `#!`.
fn is_fuzzy_flag(comment: Str) -> Bool {
  flags = comment.strip_prefix(",") else comment.strip_prefix("!") else return false
  flags.split_in(flag_separators).has("fuzzy")
}

// Skips the comments above an entry, and returns whether they flag it as fuzzy. A flag belongs to
// the next entry, which may be an obsolete one among those comments.
pub fn parse_comments(edit scanner: Scanner) -> Bool {
  var is_flagged = false, below_flag = List<Str>()
  while scanner.eat_token("#") {
    comment = scanner.eat_until('\n')
    if is_fuzzy_flag(comment) {
      is_flagged = true
      below_flag.clear()
    } else if is_flagged and comment.strip_prefix("~") is some(line) {
      below_flag.push(line)
    }
  }

  is_flagged and not has_obsolete_entry(below_flag)
}
