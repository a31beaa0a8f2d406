# Measured times

These were measured in a native build, unless they say otherwise. [NOTES.md](NOTES.md) says which of them are promised.

## Keys

With a million short entries, loading took about 0.1 s, a key that scans them all took 10 ms, and a search that finds nothing took 40 ms for each key ([test/large.stet](test/large.stet)).

## Forgetting

[test/large_forgetting.stet](test/large_forgetting.stet) checks the promised half second for forgetting nearly half of a million entries. It checks that the time grows no faster than the entries' size by forgetting all of 20,000. A web page has no such promise. These times are in seconds, with node standing in for the page:

| Forgetting, of a million | Native, 20 bytes each | Native, 100 bytes | Native, 512 bytes | Web page, 11 bytes |
|-|-|-|-|-|
| One | 0.1 | 0.1 to 0.2 | 0.2 to 0.3 | 0.5 to 0.7 |
| Nearly half | 0.1 to 0.2 | 0.2 | 0.3 to 0.5 | 0.6 to 1.1 |
| All | 0.2 to 0.3 | 0.2 to 0.3 | 0.5 to 0.7 | 0.8 to 1.1 |
| All, with a scratch edit on each | 0.2 to 0.3 | 0.3 to 0.4 | 0.7 to 1 | 0.9 to 1.5 |
| The suggestion's entry, with a million arrivals waiting | 0.2 to 0.3 | 0.4 to 0.6 | 0.9 to 1.1 | 0.8 to 1.1 |

If a search's only match is forgotten, looking for another adds the time of one key in that search, which was 0.3 s for a million lines of Russian.

## A full history

With a full history of a million, receiving and recalling 100,000 entries took 0.05 s in all. The first key after a browse during which every entry was replaced took 0.1 s ([test/large_limit.stet](test/large_limit.stet)). Memory was measured by hand, and was the same after 12 million arrivals as after 3 million, whether they came at the draft, during one browse or between scratch edits.

After 20 million arrivals, about a third of them repeats, typing and a key in a search were as quick as with the same entries freshly loaded ([test/large_use.stet](test/large_use.stet)). With longer or mixed entries, or arrivals during browses, they took up to 1.3 times as long ([slow/long_use.stet](slow/long_use.stet)). That's because new entries reuse the memory of dropped ones, of which a prompt keeps up to 1 MB for each of 32 sizes. Forgotten entries' memory isn't reused in that way: after 20 calls that each forgot several percent of a million, typing took about 2.5 times as long as when fresh, or 16 to 20 ms.
