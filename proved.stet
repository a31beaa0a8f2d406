// Laws about several calls, each written as a function that makes those calls. They're only here
// for their proofs, and the package's users can't import them. What one call promises by itself is
// in recall.stet.
//
// Start with laws/words.stet, which has the words that the others share.

part laws/words

part laws/arrivals       // Entries from other sessions never shift a browse or a search.
part laws/arrows         // Where up and down go.
part laws/draft          // The draft comes back as it was left.
part laws/forgetting     // What forgetting takes, what it reports, and what's shown next.
part laws/keys           // What each key may do to the text.
part laws/limit          // Which entry is dropped to make room.
part laws/scratch_edits  // When an edit of an entry is kept, and when it's lost.
part laws/search         // What a search finds.
part laws/sending        // Sending privately is sending, apart from the entries.
part laws/suggestions    // Which suggestion is offered.

import ./editor { Recalled, adds_to, is_newest_ending }
import ./field { is_one_line_on }
import ./history { comes_first }
import ./pattern { Pattern }
import ./query { has_query, marks_query }
import ./recall { Key, Options, Prompt, View }
import ./report { is_report_of }
