// No real lift is ever approved by a symbol. As with phrases, symbols.txt lists all that the page
// may draw, and someone has to look at a symbol before they add it there.
import test_tabs { BrowserTab, css, open_tab }
import ./rules/attempt { Verdict }
import ./rules/samples { heavy_load, opening_job, ordinary_drill }
import ./steps { lift, lift_job, open_page }

const sources: [(Str, Str)] = embed "../src/"
const style_sheet: Str = embed "../style.css"
const outer_page: Str = embed "../index.html"
const public_files: [(Str, Str)] = embed "../public/"
const symbol_book: Str = embed "symbols.txt"

const markup_signs = [
  "icon", "<svg", "<img", "<image", "<use", "<canvas", "<video", "<object", "<embed", "<iframe",
  "style.background", "style.mask", "style.clip", "style.list",
]

const style_signs = [
  "url(", "image", "gradient", "mask", "clip-path", "list-style", ":before", ":after", ":marker",
  "@import", "@font-face",
]

const shape_tags = ["<path", "<rect", "<circle", "<ellipse", "<line ", "<polyline", "<polygon"]

// Each line that could put an icon or a picture on the page, and how many shapes the file draws.
fn symbols_in(path: Str, source: Str) -> List<Text> {
  signs = if path.ends_with(".css") { style_signs[..] } else { markup_signs[..] }
  var found = source.lines()
    .filter(line => signs.any(sign => line.lower_ascii().contains(sign)))
    .map(line => "{path}: {line.trim()}")
  shapes = shape_tags.sum(tag => source.split_text(tag).list().size - 1)
  if shapes > 0 { found.push("{path}: {shapes.with_noun("shape", "shapes")}") }
  found
}

test "icons, pictures, shapes and what a style sheet draws are all found" {
  expect symbols_in("a.stet", "<p/>\n  <Icon name=\{tick}/>\n<g><path/><path/><rect/></g>")
    == ["a.stet: <Icon name=\{tick}/>", "a.stet: 3 shapes"]
  expect symbols_in("a.css", "color: red;\nbackground: URL(tick.svg);")
    == ["a.css: background: URL(tick.svg);"]
}

test "the page can only draw what's in symbols.txt, and that has nothing left over" {
  var drawn = symbols_in("style.css", style_sheet) + symbols_in("index.html", outer_page)
  for (path, source) in sources + public_files {
    if not path.ends_with(".tests") and not path.ends_with(".txt") {
      drawn += symbols_in(path, source)
    }
  }

  listed = symbol_book.lines().filter(line => not line.is_blank() and not line.starts_with("#"))
  expect drawn.sorted() == listed.map(line => Text(line)).sorted()
}

test "a perfect lift's verdict is only words" with test_tabs {
  tab = open_tab("/")
  lift(tab, -72, 1587, 1148)
  expect tab.texts(css(".verdict h3")) == ["Well judged"] and tab.count(css(".verdict *")) == 2
}

// Only a job can earn two of the verdicts.
fn open_tab_earning(verdict: Verdict) -> BrowserTab {
  (hook_x, left, right) = match verdict {
    :underestimated => (-45, 3000, 3480)
    :tilted => (-20, 4000, 3600)
    :overestimated => (-45, 5000, 3480)
    :wrong_call => (-45, 3800, 3900)
    :close_but_low => (-45, 3795, 3480)
    :well_judged => (-45, 3796, 3480)
    :too_shallow | :could_be_rigged => {
      tab = open_page(drill: :job(opening_job(210)))
      if verdict == :too_shallow {
        lift_job(tab, ("2.60", "3.50"), 1800, 1400)
      } else {
        tab.click("Stop the job")
      }

      return tab
    }
  }

  tab = open_page(drill: ordinary_drill(heavy_load(), 130))
  lift(tab, hook_x, left, right)
  tab
}

// A listed symbol could still be shown somewhere else, such as a finding's tick beside a verdict.
test "under every verdict, the listed symbols stay in their own places" with test_tabs {
  verdict = Verdict.all[each(0..Verdict.all.size)]
  tab = open_tab_earning(verdict)

  // A stop's debrief has no topics.
  topics: List<Text> = if verdict == :could_be_rigged {
    [""]
  } else {
    ["Working", "What if", "Result"]
  }

  for topic in topics {
    if not topic.is_empty() { tab.click(topic) }
    expect tab.attribute(css(".verdict"), "class") == "verdict {verdict.name}"
    expect tab.count(css(".verdict *")) == 2
    expect tab.count(css(".findings svg")) == if topic == "Result" { 2 } else { 0 }
    expect tab.count(css("svg, img"))
      == tab.count(css(".masthead img, #picture, .findings svg, .tip svg, .sketch, .thumbnail"))
  }
}
