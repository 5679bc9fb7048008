# Notes

## Open questions about the spec
- **Fastest, or most room?** The spec's summary asks for the setting with most room for error, and
  its body for the fastest that keeps a margin. With a margin, speed comes first and room breaks
  the tie. With no margin, room comes first.
- **Where does failure begin?** It could be anywhere between a clean test and a failed neighbor, so
  only triangles with three clean corners are dependable, and the margin box has to stay in them.
  Trusting the shading, which changes halfway, would give faster but riskier settings.
- **What is the tested area?** It's taken to be the convex hull of the tests, and not the rectangle
  around them, whose corners may be far from any test.

## Rules that must always hold
1. The recommended setting's margin box never contains a failed test, even on its edge.
2. That box never reaches outside the tested area.
3. A setting that both passed and failed counts as failed.
4. Suggested tests and the recommended setting fall on the machine's whole-number steps.
5. A suggested test never repeats an existing test, or another suggestion.
6. No faster setting keeps the margin, and if any setting keeps it, one is recommended.
7. The order of the rows never changes the answer.
