// Answers questions. Both functions return false if the answer is that there's no route.
import ./database { Database }
import ./output
import ./script { Question }
import ./store

pub fn answer(database: Database, question: Question) -> Bool {
  sites = database.sites
  view = database.view
  match question {
    :route(from, to) => {
      found = view.route(sites.number(from), sites.number(to))
      output.route(sites, found)
      return found is not none
    }
    :from(name) => output.site_list(sites, view.targets(sites.number(name)))
    :to(name) => output.site_list(sites, view.sources(sites.number(name)))
    :pairs => output.all_pairs(sites, view)
    :links => output.links(sites, view.links)
    :status => output.status(database)
  }

  true
}

// Reads no more of the stored pairs than the question needs.
pub fn answer_from_files(folder: Path, question: Question) -> Bool {
  saved = store.read(folder)
  match question {
    :route(from, to) => {
      found = saved.recover_source(saved.sites.number(from)).route(saved.sites.number(to))
      output.route(saved.sites, found)
      return found is not none
    }
    :from(name) =>
      output.site_list(saved.sites, saved.recover_source(saved.sites.number(name)).targets())
    :links => output.links(saved.sites, saved.recover_links())
    :to(_) | :pairs | :status => return answer(saved.recover(), question)
  }

  true
}
