import ./fixtures { page_with_old_names, pages_from, parcel_pages }

fn links_in(html: Str) -> List<Text> {
  html.split_text("href=\"").list()[1..].map(rest => Text(rest.cut('"').0))
}

test "a page links to the commands above it and below it, and to the options that it names" {
  pages = parcel_pages()
  expect links_in(document(pages[3]).text())
    == ["./parcel.html", "./parcel.carrier.add.html", "./parcel.carrier.remove.html"]
  expect links_in(document(pages[4]).text()) == [
    "./parcel.html", "./parcel.carrier.html", "./parcel.carrier.html", "./parcel.html",
    "#option--quiet", "#option--verbose",
  ]
}

test "each breadcrumb leads to the whole path so far" {
  page = pages_from(["command s", "  command u", "    command v"])[3]
  expect links_in(document(page).text()) == ["./tool.html", "./tool.s.html", "./tool.s.u.html"]
}

test "every link leads somewhere" {
  pages = parcel_pages()
  for page in pages {
    html = document(page)
    for target in links_in(html.text()) {
      if target.strip_prefix("#") is some(id) {
        expect html.text().count("id=\"{id}\"") == 1
      } else {
        expect pages.count(other => "./{file_name(other.title())}" == target) == 1
      }
    }
  }
}

test "similar commands get different files" {
  pages = pages_from(["command a", "  command b", "command a-b"])
  expect pages.map(page => file_name(page.title()))
    == ["tool.html", "tool.a.html", "tool.a.b.html", "tool.a-b.html"]
}

test "the description's text is never taken as markup" {
  html = document(
    pages_from([
      "about: <b>",
      "option -a A=<b>: <b>",
      "argument A: <b>",
      "example <b>: tool '<b>'",
    ])[0]
  )
  expect not html.text().contains("<b>") and html.text().count("&lt;b&gt;") == 6
}

test "KEY=VALUE is shown whole" {
  html = document(pages_from(["option -e --env KEY=VALUE repeatable"])[0]).text()
  expect html.contains("<code>tool [-e KEY=VALUE]...</code>")
  expect html.contains("<code>-e, --env KEY=VALUE</code>")
}

test "an old name is shown in a note, and nowhere else" {
  html = document(page_with_old_names()).text()
  expect html.contains(">also --silent, --hush; abbreviation --q<") and html.count("--silent") == 1
}
