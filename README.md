# Shimmering Bronze Pairs

A web page, written in Stet. SPEC.md has the brief.
