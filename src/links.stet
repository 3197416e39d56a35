// Which pages a page refers to, and why each of those is among the tool's pages.
import ./command { Command, is_nested, is_title_along, tree }
import ./page { Page, are_pages_of }

// A page refers to the commands above it, those just under it, and those that own its options.
pub spec fn refers_to(page: Page, title: Str) -> Bool {
  is_title_along(page.path, title)
    or (any subcommand in page.subcommands { title == (page.path + [subcommand.name]).join(" ") })
    or any listing in page.options { title == listing.option.owner }
}

pub spec fn has_every_target(pages: [Page]) -> Bool {
  every page in pages {
    every title: Text {
      if refers_to(page, title) {
        any target in pages { target.path.join(" ") == title }
      }
    }
  }
}

pub proof fn no_target_is_missing(tool: Command, pages: [Page]) {
  require tool.path.size == 1, is_nested(tool), are_pages_of(pages, tree(tool))
  claim has_every_target(pages)

  prove every command in tree(tool) {
    every depth in 1..=command.path.size { has_path(tool, command.path[..depth]) }
  } by {
    tree_has_those_above(tool, command)
  }

  tree_has_those_below(tool)
  prove every command in tree(tool) {
    any target in pages { target.path == command.path }
  }
}

spec fn has_path(top: Command, path: [Text]) -> Bool {
  any command in tree(top) { command.path == path }
}

proof fn tree_has_those_above(top: Command, command: Command) {
  require is_nested(top), tree(top).has(command)
  claim top.path.is_prefix_of(command.path)
  claim every depth in top.path.size..=command.path.size { has_path(top, command.path[..depth]) }

  if top.subcommands.first_where(child => tree(child).has(command)) is some(child) {
    tree_has_those_above(child, command)
    prove every below in tree(child) { tree(top).has(below) }
  }
}

proof fn tree_has_those_below(top: Command) {
  require is_nested(top)
  claim has_those_below(top)

  prove every child in top.subcommands { has_those_below(child) } by { tree_has_those_below(child) }
}

spec fn has_those_below(top: Command) -> Bool {
  every command in tree(top) {
    is_nested(command) and every child in command.subcommands { has_path(top, child.path) }
  }
}
