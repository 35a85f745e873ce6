# Notes

## Open questions
SPEC.md is a brief, so these were decided here. The owner may want them otherwise.

- **What holds a chair up on two legs?** The sitter's balance. A case that says `lean` tilts the
  chair until its loads balance over those two feet, and isn't reported as unstable for that.
- **How well does the floor grip?** Just enough. It never holds a foot down or keeps the legs from
  spreading, and each foot takes sideways load in proportion to the weight on it.
- **Is a joint as strong on a slimmer rail?** No. Its ratings are for a stated size, and shrink
  with the member. They never grow, and don't follow the size of the piece with the mortise.
- **Is the stock a list of sections or of dimensions?** Of dimensions: any two make a section.

## Rules that must always hold
1. The floor's forces on the feet balance the loads, to within a millionth of those loads.
2. A frame that can move freely is called unstable, and never gets margins or a cutting list.
3. A chair with an overloaded member or joint, or one that tips, is never said to pass.
4. I'm only told to cut a member slimmer if the whole chair, with all the suggested sizes
   together, passes every load case.
5. Every suggested width and depth is on my stock list, and no larger than I drew it.
6. A mistake in my file is refused, and never guessed at or skipped.
