// A command's reference page, in HTML. The pages of one tool share a folder and link to each other.
import markup
import ./command { Argument, Example }
import ./links { refers_to }
import ./page { Listing, Page, Subcommand }

const style: Html = embed "style.html"

// Dots can't be in a subcommand's name, so `git remote add` and `git remote-add` don't collide.
pub fn file_name(title: Str) -> Text { "{title.replace(" ", ".")}.html" }

pub fn document(page: Page) -> Html {
  claim before link(target, _) { refers_to(page, target) }

  title = page.title()
  var sections: List<Html> = [
    paragraph(page.summary),
    section("Usage", page.usage.map(line => code_block(line.text(title)))),
    section("Description", page.about.map(text => paragraph(text))),
    definitions("Commands", page.subcommands.map(sub => subcommand_item(page.path, sub))),
    definitions("Arguments", page.arguments.map(argument => argument_item(argument))),
  ]

  for listings in page.options_by_owner() {
    owner = listings[0].option.owner
    heading: Html = if owner == title { "Options" } else { "Options from {link(owner, owner)}" }
    sections.push(definitions(heading, listings.map(listing => option_item(listing))))
  }

  sections.push(section("Examples", page.examples.map(example => example_item(example))))

  """
    <!doctype html>
    <html>
    <head>
    <meta charset="utf-8">
    <meta name="viewport" content="width=device-width, initial-scale=1">
    <title>{title}</title>
    {style}</head>
    <body>
    <h1>{breadcrumbs(page.path)}</h1>
    {sections}</body>
    </html>

    """
}

// Each word but the last leads to the page of the command that it names.
fn breadcrumbs(path: [Text]) -> Html {
  var crumbs: Html = ""
  for at in 0..path.size - 1 { crumbs.add("{link(path[..at + 1].join(" "), path[at])} ") }
  "{crumbs}{path[path.size - 1]}"
}

fn link(title: Str, label: Str) -> Html { "<a href=\"./{file_name(title)}\">{label}</a>" }

fn section(heading: Html, items: [Html]) -> Html {
  if items.is_empty() { "" } else { "<h2>{heading}</h2>\n{Html.join(items)}" }
}

fn definitions(heading: Html, items: [Html]) -> Html {
  if items.is_empty() { "" } else { "<h2>{heading}</h2>\n<dl>\n{Html.join(items)}</dl>\n" }
}

fn paragraph(text: Str) -> Html {
  if text.is_empty() { "" } else { "<p>{text}</p>\n" }
}

fn code_block(text: Str) -> Html { "<pre><code>{text}</code></pre>\n" }

fn subcommand_item(parent: [Text], subcommand: Subcommand) -> Html {
  title = (parent + [subcommand.name]).join(" ")
  "<dt>{link(title, subcommand.name)}</dt>\n<dd>{subcommand.summary}</dd>\n"
}

fn argument_item(argument: Argument) -> Html {
  "<dt><code>{argument.label()}</code></dt>\n<dd>{argument.summary}</dd>\n{notes(argument.notes())}"
}

fn option_item(listing: Listing) -> Html {
  option = listing.option
  term: Html = "<dt id=\"option{option.name()}\"><code>{option.label()}</code></dt>"
  "{term}\n<dd>{option.summary}</dd>\n{notes(listing.notes())}{exclusions(listing.excludes)}"
}

fn notes(texts: [Text]) -> Html {
  if texts.is_empty() { "" } else { "<dd class=\"notes\">{texts.join("; ")}</dd>\n" }
}

fn exclusions(names: [Text]) -> Html {
  if names.is_empty() { return "" }

  var links: Html = ""
  for at, name in names {
    if at > 0 { links.add(", ") }
    links.add("<a href=\"#option{name}\"><code>{name}</code></a>")
  }

  "<dd class=\"notes\">not with {links}</dd>\n"
}

fn example_item(example: Example) -> Html {
  "{paragraph(example.caption)}{code_block(example.words.map(word => word.written).join(" "))}"
}
