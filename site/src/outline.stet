// Takes the text of a damaged save apart, so that each entry can be read without the others.
import json { Json, RawJson }
import ./book

// The maps have the text of each entry, by its remnant's id.
pub data Outline {
  last_worked: Text = "",
  drafts: Map<Text, Text> = Map(),
  rugs: Map<Text, Text> = Map(),
}

// A ledger's JSON, with its entries left unread.
data Unread is Json {
  last_worked: Text = "",
  drafts: Map<Text, RawJson> = Map(),
  rugs: Map<Text, RawJson> = Map(),
}

pub fn Outline.of(text: Str) -> Outline {
  unread = json.try_decode<Unread>(text) else return scavenge(text)
  Outline {
    last_worked: unread.last_worked,
    drafts: texts(unread.drafts),
    rugs: texts(unread.rugs),
  }
}

fn texts(entries: Map<Text, RawJson>) -> Map<Text, Text> {
  Map.of_pairs(entries.map((id, entry) => (id, entry.json())))
}

// After a stray bracket or quote, a parser can't tell where anything is. So this goes by the names
// alone, and counts every run between two quotes as one.
fn scavenge(text: Str) -> Outline {
  var outline = Outline {}, section = "", end = 0
  for name in text.split('"') {
    end = min(end + name.size + 1, text.size)
    if name is "last_worked" | "drafts" | "rugs" { section = name }
    if not book.remnants.any(remnant => remnant.id == name) { continue }
    match section {
      "last_worked" if outline.last_worked == "" => outline.last_worked = name
      "drafts" if not outline.drafts.has(name) =>
        outline.drafts[name] = object_after_name(text[end..])
      "rugs" if not outline.rugs.has(name) => outline.rugs[name] = object_after_name(text[end..])
      else => {}
    }
  }

  outline
}

// From past the colon to the brace that closes the object. No string in a sound draft has a brace.
fn object_after_name(text: Str) -> Str {
  value = text.cut(':').1 else return ""
  var depth = 0
  for at, byte in value.bytes {
    if byte == '{' { depth += 1 }
    if byte == '}' {
      depth -= 1
      if depth <= 0 { return value[..at + 1] }
    }
  }

  value
}
