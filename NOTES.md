# Notes

## Rules that must always hold
1. A file gives back exactly the people, names and parents that were put in.
2. A file that was damaged on its way is refused, and never read as a different family.
3. A record that makes someone their own ancestor is refused, through any mix of fathers and mothers.
4. An unknown parent never makes two people relatives, or decides that they're full or half ones. So
   no family is saved with a placeholder as a parent.
5. The ancestors that are shown are the nearest that the two people share, and none that's equally
   near is left out.
6. If one of the two descends from the other, the answer always says so, and shows the chain.
7. Every step in a chain is a recorded father or mother, and the cousinship is the one that the
   chains show.
8. `find` lists everyone that `relate` says has that name.
9. A merge loses nobody. It never drops or changes a recorded parent, or fills a blank of ours,
   without saying so.
10. Every parent in a merged family was recorded for that person by one of the two sides.
11. Merging the same THEIRS into the result again, with the same options, changes nobody.
12. A number that the program gives out is never anyone else's id in the merged family.
13. Saving never takes an id out of a readable family file, unless that file is the merge's THEIRS.

## Other rules
These are the ones that neither SPEC.md nor README.md gives.

### Commands
- The exit code is 0 for any answer, including "no shared ancestor", 1 for a refusal, a file that
  can't be read, used or written or a `find` with no match, and 2 for a wrong command line.
- `unpack` lists people in the order of the forest of fathers, and not in the table's. That order also
  picks who is named, of several that a save would lose or that someone may be "recorded twice" with.

### Tables
- A table is UTF-8, separated by commas, semicolons, tabs or bars. Spaces around a cell are dropped,
  and so are blank rows.
- A heading that's needed can't be repeated, but others can. Other columns are left out, with a
  warning unless they're wholly empty or the table is `--ids`.
- Ids are unique, and their case counts.
- `pack` refuses a parent who has no row, and someone who is both a father and a mother.
- A placeholder that's nobody's parent is accepted. Direction marks around a name don't keep it from
  being a placeholder.

### Names
- An id is exact, and wins over a name. A name that several people match is refused with a list of
  them. A query that has only spaces, hyphens and apostrophes matches no name.
- Wherever names are matched, dashes such as – count as hyphens, and any space as a space. These count
  as apostrophes: ‘ ’ ʻ ʼ ′ ´ \` ʿ ʾ.
- A refusal shows the name that was asked for without its direction marks, unless it would then be
  someone's id.
- In a merge, a name that has only direction marks and spaces counts as empty.

### Kinship
- "Nearest" is the fewest links in all, from both people up to the ancestor. So a tie can mix kinds
  (first cousins, 2 + 2, and great-uncle, 1 + 3), and both are shown.
- Each pair of siblings that the two people descend from is one line. Two lines of the same kind are
  "double", and three "triple". Another equally short way up to the same sibling is shown as a detour.
- "Half" is said only if both siblings' other parents are known. Otherwise it's "full or half".
- Sex isn't recorded, so words such as "aunt" are used only for someone who is a mother or a father.
- Marriage doesn't make people relatives.

### Saving
- A save replaces only an empty file, or one that begins as a packed family does. A family with a
  placeholder parent counts as readable, so its ids are protected.
- A file that's given by `- < FILE` counts as THEIRS. A copy of THEIRS is like any other family, and
  so is a file that came through a pipe.
- If two saves create a new file at once, one is refused, and a merge may have printed its report by then.
- OUT is replaced only once the report has been printed, so a report that can't be printed stops the
  merge. If the disk fails after that, the exit code is 1 and OUT stays as it was.

### Merging
- Refused: an `--ids` with an empty cell, or with a `theirs` that's repeated or has no row in THEIRS,
  any options that give two of their people one id, and a `--prefix` that begins with a space.
- A side that fails `pack`'s checks is refused even if `--prefer` would drop the link at fault.
- A parent with no row isn't counted as in both.
- The report has the disagreements, then the "Filled", "New id" and "Perhaps recorded twice" lines, and
  then the counts. Each kind follows the rows of THEIRS, or its `unpack` order, and for one person goes
  name, father, mother. Only a settled disagreement ends with the side that's kept.
- In the report, people have their new ids, and our name for them if we have one, even if theirs is kept.
- A refusal writes no file. Of the report, it prints only the disagreements, and only if one is unsettled.
- "Perhaps recorded twice" goes by the names and parents in the merged family. The names have to be
  known, and to agree as they would for `relate`.

### Rows with no id
- A number is an id of only the digits 0 to 9, of any length. Those that are given out have no leading
  zeros and no `--prefix`, and start from 1 if no id is a number.
- Neither `--ids` nor a parent's cell can name such a row, even by the number that it's about to get.
- A merge says "Already added" only if OURS is just what it would make of a smaller family. That is,
  the other rows change nobody, and our highest numbers are the ones that these rows would have got,
  with exactly their names and parents, no children, and no other mention in THEIRS or `--ids`.
  Otherwise every row with no id is added.
