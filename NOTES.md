# Notes

## Open questions
SPEC.md is a short brief, so these were decided without the owner.
- **What do the rule and the table look like?** The brief gives no formats. The rule is a JSON file
  and the table is CSV.
- **Which order will the copy use?** Nobody can be sure, so a reference is judged over every
  creation order.
- **What if only some of a folder's aliases can be given back?** That folder gets no order, only the
  reasons, since a partial order could be mistaken for a whole one.

## Rules that must always hold
1. If I follow a proposed order, every file gets exactly the alias that the table records, and no
   recorded alias goes to another file.
2. If such an order exists for a folder, I get one, and each placeholder in it is needed.
3. A reference that's called safe reaches the same file in whatever order the tree is copied.
4. A reference that could silently reach the wrong file is listed above one that would simply fail.
5. I'm told of whatever the survey couldn't read or couldn't judge. It's never counted as safe.
6. The survey changes nothing on my disk.
