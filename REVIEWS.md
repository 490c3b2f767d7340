# Reviews
Bugs 1 to 4 and 6 have since been fixed. Bugs 5 and 7 are still open.

## 2027-01-07, at 298ad07
Three bugs: two tags that README.md promises and the program misses, and one slow input. I found no
panic, no refused sample, no wrong count or range, and nothing that depends on order or batching.

### What I tried
- About 73,000 random feeds, through a caller of my own, with low limits, extreme thresholds and
  random rulings. Each was added in order, and again shuffled in nested batches. The outline's counts
  and ranges agreed with a recount in Python, and on changed samples `check` agreed with Python's
  `jsonschema` under the export.
- 30,000 ranges with exponents near 10^17, 10^18, 2^63, 10^19 and 10^30, against exact fractions.
- Odd text: a key repeated in another spelling, half surrogates, the keys `""`, `*` and `a?`, bad
  UTF-8, a byte-order mark and malformed numbers.
- Each side of `max_depth`, a list of 40 million numbers, and wide rows.
- Feeds built from a known schema, with unions and dictionaries inside one another, and the gaps below.

### Bugs
Each can be seen with `tmp/lines`, built as README.md says.

**1. A tag is missed if its variants hold tagged objects whose fields are all text.** The input is
these two lines for each K from 0 to 3, all repeated 50 times. 5 and 5,000 times give the same result.

    {"source":"git","data":{"action":"aK","pK":"x","qK":"x"}}
    {"source":"pay","data":{"event":"eK","rK":"x","sK":"x"}}

- Right answer: `source` is the tag, with `action` as the tag of git's `data` and `event` of pay's.
  Every git sample has `.data.action`, and no pay sample does. README.md says that a field is tried
  against whether a key is present "at any depth", and that from 20 samples of each variant "a tag is
  found if one always has a record with a field that the other lacks". The program gives this answer
  if every `data` also has `"n":1`, or if `source` is ruled the tag.
- What it did: `.source isn't the tag: it predicts too little`, and `data` is a dictionary of text. So
  all three tags and all of `data`'s fields are lost. `check` accepts `{"source":"git","data":{}}`, and
  a git event with pay's data.

**2. A tag is missed if one variant's dictionary always has the same id.** The input is these two
lines for each N from 0 to 19. Going on to 499 gives the same result.

    {"type":"stock","by_shop":{"1":{"count":1}}}
    {"type":"price","by_shop":{"N":{"cents":1}}}

- Right answer: `type` is the tag, by the same sentences of README.md. The records in `by_shop` always
  have `count` in one variant, and always `cents` in the other. NOTES.md excuses the key `"1"` from
  being a feature, but not the fields below it. If just one stock sample has shop `"2"`, `type` is the
  tag, with 72 bits.
- What it did: `.type isn't the tag: it predicts too little`. `by_shop` is a dictionary of records with
  `.cents?` and `.count?`, and `check` accepts `{"type":"stock","by_shop":{"1":{"cents":1}}}`.

**3. Wide, flat rows take minutes.** The input is a survey's export of 25,000 rows (210 MB). In each,
`q0` to `q399` are `"yes"` or `"no"` at random, and `n0` to `n399` are random integers from 0 to 9.

- Right answer: a record of 800 fields, in seconds. README.md warns of the memory, but gives 3 s for
  59 MB with many possible tags, and only calls inferring slow for deep samples.
- What it did: it gave that record after 131 s (147 s in another run), in 3 GB. The same rows take
  3.6 s with `true` and `false` for the answers, and 3.2 s with `tag_names` set. The time grows with
  the square of the width: 20,000 rows with 50, 100 and 200 columns of each kind took 3.5, 11 and 39 s.

### Known gaps, for the owner to decide
README.md or NOTES.md names each of these. I tried them, and each could hurt a user.
- **Adding a feed twice can make an id the tag.** 40 events with six optional fields had the tag `type`.
  Added twice they had `id`, and `check` refused a new id.
- **Many possible tags take much memory.** 40,000 rows of 800 yes/no answers, with about two nulls in
  each column (396 MB), took 8.3 GB and 31 s just to add. With booleans they took 13 MB.
- **One `{}` among 1,000 tagged objects removes the tag,** and the outline doesn't mention the field as
  a possible tag.
- **Ids beside a tag become fields,** and `check` refuses the next id.
- **100 variants of 11 fields are a dictionary,** with no required field.
- **A field in nine of ten items rarely reveals a tag** in 1 to 20 inner lists (0 feeds in 30) or in
  dictionaries of 1 to 20 entries (0 in 30, from 200 samples of each variant). Nor does one in nine of
  ten of 200 samples, beside 20 of the other variant (1 in 30).
- **A tag that only tells a record from a dictionary is lost** at the 1,001st id like `cus_bcd`, or if
  the record's only key looks like data, as `text/plain` does.
- **Half a surrogate pair is read as U+FFFD,** so `{"\ud801":1}` is valid after the sample
  `{"\ud800":1}`.

## 2027-01-07, at 8970e81
Four more bugs, numbered on from the three above, which are still open: two missed tags, and two slow
inputs. I found no panic, and no sample that its schema refused.

### What I tried
I looked where the review above didn't, with `tmp/lines` and with a project of my own that added the
package as README.md says.
- About 1,250 feeds with a known tag, whose only sign lay under one or two of twelve kinds of record,
  list, dictionary and union, and 480 with a known tag among many rare fields.
- About 3,450 feeds with an unrelated field. It became the tag 20 times, which is within README.md's
  1 in 16.
- The time of `check`, of merging one sample at a time, and of raised limits. Feeds on each side of
  100 documents, where a unique field stops being a possible tag.
- A key repeated in another spelling, in objects of 2 to 70,000 keys. Each was refused.
- One object with 3 million escaped keys, 5 million items under 98 levels, the export of 100 levels of
  unions, and 1,000 levels of unions or of dictionaries, inferred in two tasks at once.

### Bugs
**4. Unrelated rare fields hide a tag that always predicts a field.** The input is 20 circles and 20
boxes, and 30 optional objects, each of which is in two circles and two boxes. This prints it:

    import json
    rows = [{"type": "circle", "radius": 1} for _ in range(20)] + [{"type": "box"} for _ in range(20)]
    for k in range(30):
        a, b = k % 20, (k + 1) % 20
        for row, keys in (a, "xyz"), (b, "x"), (20 + a, "y"), (20 + b, "z"):
            rows[row][f"o{k}"] = dict.fromkeys(keys, 1)
    for row in rows: print(json.dumps(row))

- Right answer: `type` is the tag. Every circle has `radius`, and no box does. README.md says that from
  20 samples of each variant "a tag is found if one always has a record with a field that the other
  lacks". Without the optional objects, `type` is the tag, with 36 bits.
- What it did: `.type isn't the tag: it predicts too little (-12.2 bits: .radius present, …)`, and the
  root is one record. `check` accepts `{"type":"circle"}` and `{"type":"box","radius":1}`.
- Random fields do it too. Below, each optional object is in a sample by the same chance whatever its
  type is, and has each of its own fields half of the time.

| Samples of each variant | Optional objects | Chance of each | Fields in each | Missed, of 30 feeds |
|-|-|-|-|-|
| 20 | 20 | 15% | 20 | 8 |
| 20 | 100 | 15% | 6 | 29 |
| 200 | 100 | 15% | 6 | 0 |
| 100 | 500 | 3% | 10 | 30 |

**5. 100 documents take minutes, where 101 take a second.** The input is 100 documents of word counts
(22 MB). Each has 20 text fields, `h0` to `h19`, whose values are different in every document. It also
has `words`, with 20 sections, `s0` to `s19`. Each section is an object whose keys are 900 words of
seven letters, drawn from 100,000, and whose values are 1.

- Right answer: a record whose sections are dictionaries, in seconds, with the default limits.
  README.md only calls inferring slow where there's a possible tag "at every level of deep samples",
  and these have them at the root alone. Unlike bug 3, they're neither wide nor many.
- What it did: `tmp/lines` gave that record after 97 s (104 s in another run). With one more such
  document it took 1 s. With the words drawn by Zipf's law, as in real text, it was 61 s against 1 s.
  With 10 text fields and 5 sections (5 MB), it was 14 s against 0.3 s.

**6. A tag is missed if its sign is below a key that one variant's record and the other's dictionary
both have.** This is like bug 2, but here the record's key is a name. The input is these two lines, 500
times, with new numbers for N and M each time.

    {"type":"user","d":{"main":{"name":1}}}
    {"type":"team","d":{"main":{"size":1},"N":{"size":1},"M":{"size":1}}}

- Right answer: `type` is the tag. Every user has `.d.main.name`, and no team has `name` anywhere.
  README.md says that the tag is found "even if that's several levels down, or the other has a
  dictionary there". Without N and M, `type` is the tag, with 1,987 bits.
- What it did: `.type isn't the tag: it predicts too little`, and `d` is a dictionary of records with
  `.name?` and `.size?`. `check` accepts `{"type":"user","d":{"main":{"size":1}}}`.

**7. With `max_keys` raised, `check` takes minutes over small documents.** The limits are
`Limits { max_keys: 1_000_000 }`, since README.md says to raise it for ids like `cus_NfFrU`. The input is
200,000 samples like `{"id":17,"b":1,"c":2,"cus_kqzmwad":1}`, each with seven random letters of its own
in the last key. Add them, infer, and check each one.

- Right answer: they're all valid, in about a second, since each has four fields. README.md gives no
  cost for `check`, or for raising the limit.
- What it did: inferring took 0.4 s, and checking took 132 s. The time grows with the square of the
  feed: 50,000 samples took 8 s, and 100,000 took 35 s.

### Known gaps, for the owner to decide
README.md or NOTES.md names each of these, or gives the rule that leads to it. I tried them, and each
could hurt a user.
- **Four possible tags can be "many".** README.md says that a summary stays small with "a few". A
  million events (124 MB) with a type, 100 countries, 100 products and 90 days took 1.7 GB. With only
  the type and the country they took 13 MB.
- **A dictionary's ids can make another field outdo the real tag,** though no sample is repeated. In
  200 events from 20 shops, each shop's `stock` had its own five ids. `shop` outdid `type`, the ids
  became required fields, and `check` refused a new shop, and a known one with fewer ids.
- **A sparse record of one type is a dictionary.** Of 1,000 contacts, each had `name`, and each of 12
  other text fields one time in five. They lost all their fields, and `check` accepts `{}`. If the
  fields hold objects, a tag whose sign is inside the one that's always there is missed as well.
- **A sign that's in every sample, but in few of its values, doesn't reveal a tag.** One variant's lists
  always had one item in four with `x`, and the other's had none: no tag, from 500 samples of each. Nor
  was there one from 20 samples of each, where the dictionaries had one record and 29 nulls.
- **An empty list is no evidence,** so `{"type":"ok","errors":[]}` and
  `{"type":"failed","errors":[{"code":1}]}` have no tag, from 500 samples of each.
- **One event sent three times can make an id the tag.** It took 50 ordinary events, and three copies
  of one with two extra fields.
- **A sample with two keys that differ only in half a surrogate pair is refused** as repeating a key,
  as `{"\ud800":1,"\ud801":2}` is.
