// Small networks for the tests.
import ./changes { Change }
import ./links { Link, Links, Site }

pub fn as_links(ends: [(Site, Site)]) -> List<Link> { ends.map(((from, to)) => Link { from, to }) }

pub fn network(site_count: Int, ends: [(Site, Site)]) -> Links {
  var links = Links()
  for _ in 0..site_count { _ = links.add_site() }
  links.apply(Change { added: as_links(ends) })
  links
}
