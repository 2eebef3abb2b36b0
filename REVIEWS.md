# Reviews

## 2027-01-09, at 3f50bc1
One small bug, in matching names. No wrong kinship, no panic and no damaged file.

### Tried
- 50,000 `relate` questions on tangled random families, against a separate search: the nearest
  ancestors, the number of lines, and whether a less near descent is shown.
- 40,000 random merges against a separate model, with `--prefix`, `--ids`, `--prefer` and rows with no
  id. Accepted ones were then repeated. The only differences were question 1 below.
- Odd CSV (quotes, byte-order marks, line ends, tabs, short rows), and 50 pairs of spellings in Latin,
  Arabic and other scripts.
- A file cut at every byte, 6,000 forged files with a right checksum, links, closed standard streams,
  piping `kin` into itself, 40 merges at once, and killing a merge partway.
- A million siblings, generations, births and disagreements, each in 2 s or less, and 10 million people.

### Bug: some look-alikes of an apostrophe don't count as one
    printf 'id,name,father,mother\n1,Farid,,\n2,Rami Sa´ade,1,\n' | kin pack - -o s.kin
    kin find s.kin Saade
    kin relate s.kin "Rami Sa'ade" 1
    printf "id,name,father,mother\n,Rami Sa'ade,1,\n" | kin merge s.kin - -o out.kin
    printf "id,name,father,mother\n2,Rami Sa'ade,1,\n" | kin merge s.kin - -o out.kin

**Right:** both lookups find Rami, the first merge warns "Perhaps recorded twice", and the second finds
that the names agree. README.md says that accents and apostrophes count for nothing, and NOTES.md that
look-alikes such as ʻ count as apostrophes. With ʻ (U+02BB) in the first row, all four are right.

**Seen:** "no name has those words", then "nobody has the id or the name", then a second Rami with no
warning, and then a refusal over the name. That's so for ´ (U+00B4) and \` (U+0060), which people
often type for an apostrophe, and for ʿ (U+02BF) and ʾ (U+02BE), which are how ع and ء are written in
Latin letters.

### For the owner to decide
These follow a ticket, README.md or NOTES.md, or need unlikely input, so they aren't counted as bugs.
But each could hurt. The rows that are quoted were merged into a fresh pack of examples/khoury.csv.

1. **A real namesake isn't added.** `,نور خوري,17,` prints "Added: 0", with "Already added" on standard
   error, though no merge ever added [22]. The ticket makes every such row a new person. This is the
   open question in NOTES.md. Should it stay so?
2. **One birth can become two people, with no warning.** Merge `,Salim Khoury,20,`, fill in his mother
   with `23,,,16`, and merge the first table again. Salim is now both [23] and [24]. README.md's
   warning names only a grown table and a higher number. It's just as silent if the mother is written
   into the first table and that's merged again, if a table has the same row twice, or if an old row
   with no parents is merged after a later birth. Should these get "Perhaps recorded twice"?
3. **An Arabic stand-in makes strangers into siblings.** With the rows `q,؟,,` and `m,مجهول,,` as their
   parents, two people are called full siblings. Only `?` and `unknown` are placeholders. Should the
   family's other languages count, or at least the Arabic question mark?
4. **Two strangers with one id become one person, if either has no name.** Merge `30,,,` and
   `31,Ziad,,30`, and then another branch's `30,Clara Lima,,` and `32,Pedro,,30`. Ziad and Pedro are now
   siblings, and the only sign is "Blanks filled: 1". Should the report name what it fills? There's no
   sign at all for يسرى (Yusra) and يسري (Yusri) with one id, since those names count as agreeing.
5. **A row that's missing from another branch's table gives a child one of our people as a parent.**
   With `--prefix BR`, the rows `1,José Cury,,` and `2,Pedro Cury,1,14` make our Beatriz Souza [14]
   Pedro's mother, and the report doesn't mention her. Should it, at least under `--prefix`?
6. **An id that only looks empty isn't numbered.** If the cell holds just a direction mark (U+200F), as
   a phone may leave beside an Arabic name, the baby gets that mark as an id, shown as [�]. The next
   such birth is refused as a disagreement over the name.
7. **A pair of stray quotes swallows rows.** `30,",9,` and `31,",9,`, with ditto marks for names, are
   valid CSV for one person, so 31 is never added. Should a line break in a name get a warning?
8. **`pack` during a merge into the same file is lost.** Both report success, and the file holds only
   the merge's result. NOTES.md says that `pack` doesn't wait.
9. **Thousands of equally close lines give a huge answer.** Take two villages with the same founders,
   which never marry each other, with parents drawn at random from the generation before. With 20
   generations of 1,000, `relate` across them prints 292 MB. With 30 of 2,000, it had printed nothing
   after 100 s. Among 400 pairs from `invent 1000000`, the longest answer was 12 KB.

## 2027-01-09, at 86accd3
A second look at the same code, where the review above didn't look. One small bug, in a message. No
wrong kinship, no panic and no damaged file.

### Tried
- 21,000 `relate` answers, read back against a separate model: each term, "half" and "double", and
  every link of every chain and detour. They all agreed.
- 3,000 tables of awkward cells, with all four separators, through `pack`, `unpack`, a merge into
  themselves, and three earlier versions' `pack`. The only difference was that a row with nothing but
  U+FEFF in it is dropped as blank.
- 5,000 families packed and unpacked, many with sizes at the edge of a word or a block, for the
  permutation's unproved shortcuts. 8,000 merges in runs of eight, with awkward numbers and prefixes.
  Each accepted one, when repeated, left the same bytes.
- Unicode up to U+1FFFF, for case, accents, dashes and invisible characters. Accents work in Latin
  names, and case fails only in rare letters and scripts. Question 12 has what could matter.
- Repeated options, arguments that aren't UTF-8, odd file names, pipes and devices as files, and a
  signal or a closed pipe during the report. A merge that's stopped leaves the old file.
- A million people with UUIDs and Arabic names that are all different (lookups in 0.8 s, merges in 8 to
  13 s), 500,000 generations of detours, a loop of a million, and 16,384 columns. `find` took over
  100 s on a file with a run of 10 million spaces in a name, which no real table has.

### Bug: `relate` says that `find` lists all the namesakes, when it doesn't
    { echo id,name,father,mother; seq 12 | sed 's/$/,Abdel Karim Khoury,,/'
      echo '13,Abd el-Karim Khoury,,'; } | kin pack - -o n.kin
    kin relate n.kin "Abd el-Karim Khoury" 1
    kin find n.kin "Abd el-Karim Khoury"

**Right:** `relate` says that 13 people are called that, shows ten, and ends "The find command lists
them all." So following that advice should show all 13, or else the advice should be different.

**Seen:** `find` lists only [13], and exits with 0. Neither command shows [11] or [12]. Without row 13,
`relate` counts 12 people, and `find` says "no name has those words". Each command matches as
README.md says, so it's the advice that's false.

### For the owner to decide
As above, these aren't counted as bugs. k.kin is a fresh pack of examples/khoury.csv.

10. **Two branches give their newborns the same number, and namesakes then become one child.** Merge
    `,Youssef Khoury,20,` into one copy of k.kin, and `,Youssef Khoury,,21` into another. Both get 23.
    Merging the copies leaves one Youssef, child of 20 and 21, with only "Blanks filled: 1" to show it.
    If the second row is `,Youssef Khoury,17,`, the merge is refused, but the only advice is `--prefer`,
    which drops one baby. README.md warns of namesakes with one id, but numbering makes them likely
    where cousins are named for a grandfather. Should that advice mention `--ids` too?
11. **Parting two people with an id that's taken joins one of them to a stranger.** `22,Omar Khoury,17,`
    is refused, with the advice to list him "with a new id". List `22,18`, not knowing that 18 is taken.
    The merge succeeds, Omar isn't added, and Grace Walker [18] gets his father. The report has a line
    for the name, but the file is already saved. Should `--ids` be able to ask for a free number?
12. **Names that look the same don't match.** With a zero-width non-joiner (U+200C) inside عبدالله, or a
    zero-width space (U+200B) in Maya Khoury, typing the name finds nobody. Merging Maya again adds her
    with no "Perhaps recorded twice". Nor does نور find the same name in Arabic presentation forms
    (U+FEE7 U+FEEE U+FEAD), as text that's copied from a PDF may be. Should these count for nothing?
13. **Packing the original table again silently loses every birth that was merged since.** Merge
    `,Salim Khoury,20,` into k.kin, and pack examples/khoury.csv over it: Salim is gone. A merge whose
    OUT is some other family replaces that too. Should it be said when people would be lost?
14. **A second `--ids` silently replaces the first.** With `20,99` in the first table and `30,31` in the
    second, their `20,Youssef Khoury,,` is still taken for ours, who gets their `30,Ziad,20,` as a
    child. Should a repeated `--ids` be refused?
15. **A merge that's waiting for its table holds up every other merge into that file, with no message.**
    So a script that adds a mother, and then prints her baby's row, hangs if it's piped into
    `kin merge k.kin - -o k.kin`. Should a merge say that it's waiting?
16. **Ditto marks swallow rows from any column,** and not only from names as in question 7. With a fifth
    column `place`, the rows `,Omar,20,,Beirut`, `,Rima,20,,"` and `,Ziad,20,,"` add no Ziad. A warning
    about line breaks in names wouldn't catch that. Should it cover every cell?
