# Notes

## Open questions
None.

## Rules that must always hold
1. The file gives back exactly the people, names and parents that we put in. However names are
   matched or shown, `unpack` gives them back exactly as they were written.
2. The ancestors that I'm shown are the nearest that we share, and none that's equally near is left out.
3. Every step in a chain is a father or a mother that somebody recorded.
4. An unknown parent never makes us relatives, and never makes us full or half relatives either.
   A stand-in row that's in a packed file counts as a known parent, as README.md says.
5. The cousinship that I'm told is the one that the chains show.
6. A record that makes someone their own ancestor is refused, through any mix of fathers and mothers.
7. A file that was damaged on its way to me is refused, and never read as a different family.
8. No file that's packed from now on has a placeholder as a parent.
9. If one of us descends from the other, the answer always says so, and shows the chain.
10. A merge loses nobody, and never drops or changes a recorded parent without telling me.
11. Every parent in the merged family was recorded for that person by one of the two sides.
12. Merging the same THEIRS into the result again, with the same options, changes nobody.
13. A number that the program gives out is never anyone else's id in the merged family.
14. Saving never takes an id out of a readable family file, unless that file is the merge's THEIRS.
15. A merge names every blank of ours that it fills.
16. `find` lists everyone that `relate` says has that name.

## Other rules
- A parent's id has to have a row. A placeholder that's nobody's parent is accepted. Direction
  marks around a name don't keep it from being a placeholder.
- Someone who is a father in one record and a mother in another is refused.
- Ids are unique, and their case counts. Only a table that's given to `merge` as THEIRS may leave one
  empty. Spaces around a cell are dropped, and so are blank rows.
- The table is UTF-8, separated by commas, semicolons, tabs or bars. Other columns are left out, with
  a warning unless they're wholly empty. One of the four headings can't be repeated, but others can.
- `unpack` lists people in the order of the forest of fathers, and not in the table's.
- `pack` replaces only an empty file, or one that begins as a packed family does. Any other file at
  `--out` has to be removed first.
- Of the people that a save would lose, the first in `unpack` order is named. A family with a
  placeholder parent counts as readable.
- Packs and merges into one file take turns. If two create a new file at once, one is refused,
  and a merge may have printed its report by then.
- An id is exact, and wins over a name. A name that several people match is refused with a list of
  them. A query that has only spaces, hyphens and apostrophes matches no name.
- Wherever names are matched, dashes such as – count as hyphens, and any space as a space. These count
  as apostrophes: ‘ ’ ʻ ʼ ′ ´ \` ʿ ʾ.
- A refusal shows the name that was asked for without its direction marks, unless it would then be
  someone's id.
- "Nearest" is the fewest links in all, from both people up to the ancestor. So a tie can mix kinds
  (first cousins, 2 + 2, and great-uncle, 1 + 3), and both are shown.
- Each pair of siblings that the two people descend from is one line. Two lines of the same kind are
  "double", and three "triple". Another equally short way up to the same sibling is shown as a detour.
- "Half" is said only if both siblings' other parents are known. Otherwise it's "full or half".
- Sex isn't recorded, so words such as "aunt" are used only for someone who is a mother or a father.
- Marriage doesn't make people relatives.
- The exit code is 0 for any answer, including "no shared ancestor", 1 for a refusal, a file that
  can't be read, used or written or a `find` with no match, and 2 for a wrong command line.
- The checksum catches accidents. It doesn't show who wrote a file.

### Merging
- Refused: an `--ids` with an empty cell, or with a `theirs` that's repeated or has no row in THEIRS,
  and any options that give two of their people one id. So is a `--prefix` that begins with a space,
  since `pack` would drop it. `--ids` is read like any table, but its other columns get no warning.
- Each side has to pass `pack`'s checks by itself, even if `--prefer` would drop the link at fault, and
  so does the merged family. A parent with no row is never renamed, and isn't counted as in both.
- A name that has only direction marks and spaces is shown as empty, so it counts as empty.
- The report's lines follow the rows of THEIRS, or its `unpack` order, and for one person go name,
  father, mother. Only a settled one ends with the side that's kept. All through the report, people
  have their new ids, and our name for them if we have one, even if theirs is kept.
- The "Filled" lines come after the disagreements and before the "New id" lines. They're ordered, and
  show people and names, as the disagreements do. A refused merge prints none.
- An added person is "perhaps recorded twice" if, in the merged family, one of ours has the same
  father, the same mother and an agreeing name. The name and at least one parent must be known. Of
  several of ours, the first in `unpack` order is given.
- A refusal writes no file, and prints a report only if a disagreement is unsettled. OUT is replaced
  only once the report has been printed, so a report that can't be printed stops the merge. If the
  disk fails after that, the exit code is 1 and OUT stays as it was.
- `merge` replaces what `pack` would, and also a packed THEIRS, even one that's given by `- < FILE`. A
  copy of THEIRS is like any other family, and so is a file that came through a pipe.

### Rows with no id
- Such a row is a new person, who counts as added. It needs a name that isn't shown as empty.
- They're numbered in the order of the rows, from one above the highest number among our ids and the
  new ids of their other rows, or from 1. A number is an id of only the digits 0 to 9, of any length.
  Those that are given out have no leading zeros and no `--prefix`.
- Neither `--ids` nor a parent's cell can name such a row, even by the number that it's about to get.
- Each gets a "New id" line, after the disagreements and before the warnings. A refusal prints none.
- A merge is a repeat if OURS is just what it would make of a smaller family. That is, the other rows
  change nobody, and our highest numbers are the ones that these rows would have got, with exactly
  their names and parents, no children, and no other mention in THEIRS or `--ids`. Then the rows count
  as in both, nobody is numbered, and standard error says who they were taken for. A real namesake
  needs an id.
- Anything else isn't a repeat, such as the same table with one more row, or after a higher number has
  been added. Every row with no id is then added, with the usual warning of being recorded twice.
