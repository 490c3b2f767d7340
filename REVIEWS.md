# Reviews

## 2027-01-07, at 298ad07
Three bugs: two tags that README.md promises and the program misses, and one slow input. I found no
panic, no refused sample, no wrong count or range, and nothing that depends on order or batching.

### What I tried
- About 73,000 random feeds, through a caller of my own, with low limits, extreme thresholds and
  random rulings. Each was added in order, and again shuffled in nested batches. The outline's counts
  and ranges agreed with a recount in Python, and on changed samples `check` agreed with Python's
  `jsonschema` under the export.
- 30,000 ranges with exponents near 10^17, 10^18, 2^63, 10^19 and 10^30, against exact fractions.
- Odd text: a key repeated in another spelling, half surrogates, the keys `""`, `*` and `a?`, bad
  UTF-8, a byte-order mark and malformed numbers.
- Each side of `max_depth`, a list of 40 million numbers, and wide rows.
- Feeds built from a known schema, with unions and dictionaries inside one another, and the gaps below.

### Bugs
Each can be seen with `tmp/lines`, built as README.md says.

**1. A tag is missed if its variants hold tagged objects whose fields are all text.** The input is
these two lines for each K from 0 to 3, all repeated 50 times. 5 and 5,000 times give the same result.

    {"source":"git","data":{"action":"aK","pK":"x","qK":"x"}}
    {"source":"pay","data":{"event":"eK","rK":"x","sK":"x"}}

- Right answer: `source` is the tag, with `action` as the tag of git's `data` and `event` of pay's.
  Every git sample has `.data.action`, and no pay sample does. README.md says that a field is tried
  against whether a key is present "at any depth", and that from 20 samples of each variant "a tag is
  found if one always has a record with a field that the other lacks". The program gives this answer
  if every `data` also has `"n":1`, or if `source` is ruled the tag.
- What it did: `.source isn't the tag: it predicts too little`, and `data` is a dictionary of text. So
  all three tags and all of `data`'s fields are lost. `check` accepts `{"source":"git","data":{}}`, and
  a git event with pay's data.

**2. A tag is missed if one variant's dictionary always has the same id.** The input is these two
lines for each N from 0 to 19. Going on to 499 gives the same result.

    {"type":"stock","by_shop":{"1":{"count":1}}}
    {"type":"price","by_shop":{"N":{"cents":1}}}

- Right answer: `type` is the tag, by the same sentences of README.md. The records in `by_shop` always
  have `count` in one variant, and always `cents` in the other. NOTES.md excuses the key `"1"` from
  being a feature, but not the fields below it. If just one stock sample has shop `"2"`, `type` is the
  tag, with 72 bits.
- What it did: `.type isn't the tag: it predicts too little`. `by_shop` is a dictionary of records with
  `.cents?` and `.count?`, and `check` accepts `{"type":"stock","by_shop":{"1":{"cents":1}}}`.

**3. Wide, flat rows take minutes.** The input is a survey's export of 25,000 rows (210 MB). In each,
`q0` to `q399` are `"yes"` or `"no"` at random, and `n0` to `n399` are random integers from 0 to 9.

- Right answer: a record of 800 fields, in seconds. README.md warns of the memory, but gives 3 s for
  59 MB with many possible tags, and only calls inferring slow for deep samples.
- What it did: it gave that record after 131 s (147 s in another run), in 3 GB. The same rows take
  3.6 s with `true` and `false` for the answers, and 3.2 s with `tag_names` set. The time grows with
  the square of the width: 20,000 rows with 50, 100 and 200 columns of each kind took 3.5, 11 and 39 s.

### Known gaps, for the owner to decide
README.md or NOTES.md names each of these. I tried them, and each could hurt a user.
- **Adding a feed twice can make an id the tag.** 40 events with six optional fields had the tag `type`.
  Added twice they had `id`, and `check` refused a new id.
- **Many possible tags take much memory.** 40,000 rows of 800 yes/no answers, with about two nulls in
  each column (396 MB), took 8.3 GB and 31 s just to add. With booleans they took 13 MB.
- **One `{}` among 1,000 tagged objects removes the tag,** and the outline doesn't mention the field as
  a possible tag.
- **Ids beside a tag become fields,** and `check` refuses the next id.
- **100 variants of 11 fields are a dictionary,** with no required field.
- **A field in nine of ten items rarely reveals a tag** in 1 to 20 inner lists (0 feeds in 30) or in
  dictionaries of 1 to 20 entries (0 in 30, from 200 samples of each variant). Nor does one in nine of
  ten of 200 samples, beside 20 of the other variant (1 in 30).
- **A tag that only tells a record from a dictionary is lost** at the 1,001st id like `cus_bcd`, or if
  the record's only key looks like data, as `text/plain` does.
- **Half a surrogate pair is read as U+FFFD,** so `{"\ud801":1}` is valid after the sample
  `{"\ud800":1}`.
