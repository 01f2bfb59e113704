// The reasons for refusing a copy. Each is found before any entry is written.
import ./plan { Clash, Twins }

pub type Refusal =
  // The destination isn't fit.
  | in_tree
  | not_folder
  | not_empty
  | no_parent
  | changed
  | locked
  // The tree can't be copied whole.
  | clash(Clash)
  | unlisted(folder: Text, reason: Text)
  | twins(Twins)

// `to` is the destination, as the command line spells it.
pub fn Refusal.message(self, to: Str) -> Text {
  match self {
    :in_tree => "{to} is the tree, or is inside the tree"
    :not_folder => "{to} isn't a folder"
    :not_empty => "{to} isn't empty"
    :no_parent => "{to} can't be made, since its parent folder doesn't exist"
    :changed => "{to} doesn't hold the same system folders as when the survey began"
    :locked => "{to} is locked, and may be receiving another copy"
    :clash(clash) => "{clash.entry} is already there in {to}, as {clash.folder}"
    :unlisted(folder, reason) => "{folder} can't be listed: {reason}"
    :twins(twins) => "{twins.first} and {twins.second} differ only in case"
  }
}
