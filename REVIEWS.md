# Reviews

## 2027-01-09, at 3f50bc1
One small bug, in matching names. No wrong kinship, no panic and no damaged file.

### Tried
- 50,000 `relate` questions on tangled random families, against a separate search: the nearest
  ancestors, the number of lines, and whether a less near descent is shown.
- 40,000 random merges against a separate model, with `--prefix`, `--ids`, `--prefer` and rows with no
  id. Accepted ones were then repeated. The only differences were question 1 below.
- Odd CSV (quotes, byte-order marks, line ends, tabs, short rows), and 50 pairs of spellings in Latin,
  Arabic and other scripts.
- A file cut at every byte, 6,000 forged files with a right checksum, links, closed standard streams,
  piping `kin` into itself, 40 merges at once, and killing a merge partway.
- A million siblings, generations, births and disagreements, each in 2 s or less, and 10 million people.

### Bug: some look-alikes of an apostrophe don't count as one
    printf 'id,name,father,mother\n1,Farid,,\n2,Rami Sa´ade,1,\n' | kin pack - -o s.kin
    kin find s.kin Saade
    kin relate s.kin "Rami Sa'ade" 1
    printf "id,name,father,mother\n,Rami Sa'ade,1,\n" | kin merge s.kin - -o out.kin
    printf "id,name,father,mother\n2,Rami Sa'ade,1,\n" | kin merge s.kin - -o out.kin

**Right:** both lookups find Rami, the first merge warns "Perhaps recorded twice", and the second finds
that the names agree. README.md says that accents and apostrophes count for nothing, and NOTES.md that
look-alikes such as ʻ count as apostrophes. With ʻ (U+02BB) in the first row, all four are right.

**Seen:** "no name has those words", then "nobody has the id or the name", then a second Rami with no
warning, and then a refusal over the name. That's so for ´ (U+00B4) and \` (U+0060), which people
often type for an apostrophe, and for ʿ (U+02BF) and ʾ (U+02BE), which are how ع and ء are written in
Latin letters.

### For the owner to decide
These follow a ticket, README.md or NOTES.md, or need unlikely input, so they aren't counted as bugs.
But each could hurt. The rows that are quoted were merged into a fresh pack of examples/khoury.csv.

1. **A real namesake isn't added.** `,نور خوري,17,` prints "Added: 0", with "Already added" on standard
   error, though no merge ever added [22]. The ticket makes every such row a new person. This is the
   open question in NOTES.md. Should it stay so?
2. **One birth can become two people, with no warning.** Merge `,Salim Khoury,20,`, fill in his mother
   with `23,,,16`, and merge the first table again. Salim is now both [23] and [24]. README.md's
   warning names only a grown table and a higher number. It's just as silent if the mother is written
   into the first table and that's merged again, if a table has the same row twice, or if an old row
   with no parents is merged after a later birth. Should these get "Perhaps recorded twice"?
3. **An Arabic stand-in makes strangers into siblings.** With the rows `q,؟,,` and `m,مجهول,,` as their
   parents, two people are called full siblings. Only `?` and `unknown` are placeholders. Should the
   family's other languages count, or at least the Arabic question mark?
4. **Two strangers with one id become one person, if either has no name.** Merge `30,,,` and
   `31,Ziad,,30`, and then another branch's `30,Clara Lima,,` and `32,Pedro,,30`. Ziad and Pedro are now
   siblings, and the only sign is "Blanks filled: 1". Should the report name what it fills? There's no
   sign at all for يسرى (Yusra) and يسري (Yusri) with one id, since those names count as agreeing.
5. **A row that's missing from another branch's table gives a child one of our people as a parent.**
   With `--prefix BR`, the rows `1,José Cury,,` and `2,Pedro Cury,1,14` make our Beatriz Souza [14]
   Pedro's mother, and the report doesn't mention her. Should it, at least under `--prefix`?
6. **An id that only looks empty isn't numbered.** If the cell holds just a direction mark (U+200F), as
   a phone may leave beside an Arabic name, the baby gets that mark as an id, shown as [�]. The next
   such birth is refused as a disagreement over the name.
7. **A pair of stray quotes swallows rows.** `30,",9,` and `31,",9,`, with ditto marks for names, are
   valid CSV for one person, so 31 is never added. Should a line break in a name get a warning?
8. **`pack` during a merge into the same file is lost.** Both report success, and the file holds only
   the merge's result. NOTES.md says that `pack` doesn't wait.
9. **Thousands of equally close lines give a huge answer.** Take two villages with the same founders,
   which never marry each other, with parents drawn at random from the generation before. With 20
   generations of 1,000, `relate` across them prints 292 MB. With 30 of 2,000, it had printed nothing
   after 100 s. Among 400 pairs from `invent 1000000`, the longest answer was 12 KB.
