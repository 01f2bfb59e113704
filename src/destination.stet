// Decides whether a path may receive the copy.
import io

pub table Refusal | message: Str {
  in_tree         | "is the tree, or is inside the tree"
  not_folder      | "isn't a folder"
  not_empty       | "isn't empty"
}

// A path where there's nothing isn't refused, though it can only be made if its parent exists.
pub fn refusal(destination: Path, tree: Path) -> Refusal? {
  if io.is_within(destination, tree) { return :in_tree }
  if not io.exists(destination) { return none }
  if io.stat(destination)?.kind != :folder { return :not_folder }
  if io.list_names(destination).is_empty() { none } else { :not_empty }
}
