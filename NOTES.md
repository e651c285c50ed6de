# Notes

## Open questions
- **Is a pause an error in a "correct performance"?** Taken as yes: right notes with a stop in the
  middle get a hesitation, and nothing else. A steady performance gets none, at any tempo.
- **Is a wrong note matched or extra?** Taken as extra. F played for E is reported as an extra F and
  an omitted E at the same onset.
- **Do releases matter?** Taken as no. They're read, but how long a key is held isn't judged.

## Rules that must always hold
1. Every note that I play is in exactly one report, either matched to one written note of the same
   key or marked extra. No written note is matched twice in one attempt.
2. If I play the piece correctly from the beginning, I'm told of no errors, whatever order a chord's
   notes arrive in.
3. A report that my teacher has seen never changes, and no later report judges its notes again.
4. When I slip or go back, the follower finds me again, and blames the bar where it happened.
5. The reports depend on what I played and when, and not on how the bytes were split into pushes.
6. Nothing that the piano sends can crash the program.
