// No real lift is ever approved. No list of forbidden words could show that, so phrases.txt lists
// all that the page may say, and someone has to read a phrase before they add it there. The phrases
// are taken from the source, so that one which only shows in a rare state is found too.

const sources: [(Str, Str)] = embed "../src/"
const style_sheet: Str = embed "../style.css"
const outer_page: Str = embed "../index.html"
const public_files: [(Str, Str)] = embed "../public/"
const phrase_book: Str = embed "phrases.txt"

// Nobody sees or hears the values of these attributes.
const silent_attributes = [
  "aria-describedby", "aria-hidden", "autocomplete", "class", "d", "fill", "for", "id", "inputmode",
  "patternUnits", "role", "src", "stop-color", "transform", "type", "viewBox",
]

// Each string that has more than ASCII digits and signs in it, with `{}` for its holes.
fn phrases_in(source: Str) -> List<Text> {
  var found = List<Text>(), at = 0
  read_code(source, edit at, edit found)
  expect at == source.size
  found.filter(phrase => phrase.bytes.any(byte => byte is 'a'..='z' | 'A'..='Z' | 128..=255))
}

// Reads up to the end of the source, or to the brace that closes the block or hole that it's in.
fn read_code(source: Str, edit at: Int, edit found: List<Text>) {
  while at < source.size and source[at] != '}' {
    at += 1
    match source[at - 1] {
      '/' if source[at] == '/' => while source[at] != '\n' { at += 1 }
      '{' => {
        read_code(source, edit at, edit found)
        at += 1
      }
      '"' | '\'' | '`' => read_string(source, edit at, edit found)
      else => {}
    }
  }
}

fn read_string(source: Str, edit at: Int, edit found: List<Text>) {
  quote = source[at - 1]
  is_silent = silent_attributes.any(name => source.bytes[..at - 1].ends_with(" {name}="))
  var phrase = List<u8>()
  while source[at] != quote {
    phrase.push(source[at])
    at += 1
    if quote != '`' and source[at - 1] == '\\' {
      phrase.push(source[at])
      at += 1
    } else if quote == '"' and source[at - 1] == '{' {
      read_code(source, edit at, edit found)
    }
  }

  at += 1
  if not is_silent { found.push(phrase.utf8_lossy().trim()) }
}

test "phrases are found in text, labels and holes, but not in comments or classes" {
  source = `
    // It's "no phrase".
    <p class="big" title="Hello">"{n} of {if a { "one" } else { "\"two\"" }}" "1.5" "✓"</p>
    `
  expect phrases_in(source) == ["Hello", "one", `\"two\"`, `{} of {}`, "✓"]
}

fn listed_phrases() -> List<Text> {
  phrase_book.lines()
    .filter(line => not line.is_blank() and not line.starts_with("#"))
    .map(line => Text(line))
}

test "the page can only say what's in phrases.txt, and that has nothing left over" {
  var said = List<Text>()
  for (path, source) in sources {
    if path.ends_with(".stet") { said += phrases_in(source) }
  }

  listed = listed_phrases()
  expect said.filter(phrase => not listed.has(phrase)) == []
  expect listed.filter(phrase => not said.has(phrase)) == []
}

test "the style sheets, the outer page and its files add no words" {
  sheets = sources.filter(((path, _)) => path.ends_with(".css")).map(((_, sheet)) => sheet)
  for sheet in sheets + [style_sheet] {
    expect not sheet.replace("-content:", "").replace(`content: "";`, "").contains("content:")
  }

  expect outer_page.contains("<title>Where to Put the Hook</title>")
  expect outer_page.contains(
    `content="A balance drill: place the hook over an uneven load, `
      + `estimate the pull in two slings, and see how it hangs."`
  )
  expect outer_page.contains("<body></body>")
  expect public_files.map(((path, _)) => path) == ["hook.svg"]
  expect not public_files[0].1.contains("<text")
}
