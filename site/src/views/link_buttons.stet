// The links that a report suggests for the clip that has this index, with the gentlest first.
import ../rules/pattern { spell }
import ../rules/timing { Height }
import ../state/edits

pub view LinkButtons(index: Size, links: [List<Height>]) {
  for place, link in links key place {
    <button class="small" class.primary={place == 0} on.click={edits.set_link(index, link)}>
      if link.is_empty() { "Remove the link" } else { "Link with {spell(link)}" }
    </button>
  }
}
