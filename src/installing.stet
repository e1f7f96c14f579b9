// Changes the site's files.
import ./bundle { Bundle }
import ./locks
import ./names { Name }
import ./site { Site }

const drafts: Text = "{names.state_folder}/drafts"

// The files to put in and then to take out, each in order. There's at least one.
pub data Plan { published: List<Name>, withdrawn: List<Name> }

// A plan goes by the key of one of its exclusive locks, so no other run is using that name.
fn Plan.id(self) -> Text {
  file = @published.first() else @withdrawn.first() else panic("a plan changes something")
  locks.key_of(file).hex(16)
}

// The caller holds the plan's locks.
pub fn install(site: Site, bundle: Bundle, plan: Plan) {
  draft = "{drafts}/{plan.id()}"
  site.folder.remove_tree(draft)
  site.folder.make_folders(draft)
  for position, name in plan.published {
    if name.has('/') { site.folder.make_folders(names.parent(name)) }
    bundle.copy_to(name, site.folder.create_new("{draft}/{position}", replacing: name))
  }

  for position, name in plan.published { site.folder.rename("{draft}/{position}", name) }
  for name in plan.withdrawn { site.folder.remove(name) }
  site.folder.remove(draft)
}
