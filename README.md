# pacing

A Stet package that replays a day of advertising auctions under many bidding strategies, so that a
small merchant's budget lasts until the evening shoppers arrive. SPEC.md describes it.
